import ./samples { order_of }

// The table is 3+0=4 1 5+2.
fn sample() -> Pieces {
  ties = Ties {
    by_player: [Join { left: 5, right: 2 }, Join { left: 3, right: 0 }],
    by_hint: [Join { left: 0, right: 4 }],
  }

  Pieces { table: order_of([3, 0, 4, 1, 5, 2]), ties }
}

expect sample().piece_of(each(3, 0, 4)) == [3, 0, 4]
expect sample().piece_of(1) == [1]
expect sample().piece_of(each(5, 2)) == [5, 2]
expect (sample().edge_of(0, :before), sample().edge_of(0, :after)) == (3, 4)

expect sample().expand([2, 1, 0]) == [5, 2, 1, 3, 0, 4]
expect sample().expand([5, 2, 3, 4]) == [5, 2, 3, 0, 4]
expect sample().expand([4, 0]) fails NamedTwice { strip: 0 }
expect sample().expand([3, 4, 0]) fails NamedTwice { strip: 0 }
expect sample().expand([5, 1, 2]) fails NamedTwice { strip: 2 }
