// The strips on the table, from left to right, and the ways to move them.
part proofs/order

import ./stone { Strip }

pub type Order { pub readonly strips: List<Strip> }
  // Each strip is on the table exactly once, and nothing else is.
  claim every strip in 0..@strips.size { @strips.count_of(strip) == 1 }
  claim every strip in @strips { strip < @strips.size }

pub type Side = before | after

pub data Join { left: Strip, right: Strip }

// The columns from `start` up to `end`, which isn't one of them.
pub data Run { start: Size, end: Size }

// Returns the strips as they stood in the unbroken stone.
pub fn original(width: Size) -> Order {
  claim result.strips.size == width
  claim every column in 0..width { result.strips[column] == column }

  Order { strips: List.filled_by(width, column => column) }
}

pub fn Order.size(self) -> Size { @strips.size }

pub fn Order.column_of(self, strip: Strip) -> Size {
  require strip < @size()
  claim result < @size() and @strips[result] == strip
  claim every column, other in @strips { other != strip or column == result }

  @strips.find(strip) else panic("every strip is on the table")
}

// Returns true if `right` stands directly to the right of `left`.
pub fn Order.are_joined(self, left: Strip, right: Strip) -> Bool {
  any column in 1..@size() { @strips[column - 1] == left and @strips[column] == right }
}

// Returns true if each of these pairs stands side by side, wherever that is.
pub fn Order.has_joins(self, joins: [Join]) -> Bool {
  joins.all(join => @are_joined(join.left, join.right))
}

// The strips stand one after another, in the order that they're listed.
pub spec fn Order.has_in_a_row(self, strips: [Strip]) -> Bool {
  every at in 1..strips.size { @are_joined(strips[at - 1], strips[at]) }
}

// Returns the strip in this column, with the one on its left.
pub fn Order.join_at(self, column: Size) -> Join {
  require 1 <= column < @size()

  Join { left: @strips[column - 1], right: @strips[column] }
}

// Returns the joins of strips that stand in this order, from left to right.
pub fn joins_of(strips: [Strip]) -> List<Join> {
  require strips.size > 0

  List.filled_by(strips.size - 1, at => Join { left: strips[at], right: strips[at + 1] })
}

// Makes two strips trade places, whatever is tied to them. The player's swap is `swap_runs`.
pub fn Order.swap_strips(edit self, a: Strip, b: Strip) {
  require a < @size(), b < @size()
  claim is_swapped(old self, self, a, b)

  @strips.swap(@column_of(a), @column_of(b))
}

// Makes two runs trade places. They may differ in length, and can't overlap.
pub fn Order.swap_runs(edit self, a: Run, b: Run) {
  proved require @are_apart(a, b)
  claim never panics
  claim are_runs_swapped(old self, self, a, b)

  (left, right) = if a.start < b.start { (a, b) } else { (b, a) }
  @strips = @strips[..left.start]
    + @strips[right.start..right.end]
    + @strips[left.end..right.start]
    + @strips[left.start..left.end]
    + @strips[right.end..]
}

// Lifts the group out, and sets it down next to the anchor in the order that it's listed. The
// group can't have the anchor, or a strip twice.
pub fn Order.move(edit self, group: [Strip], side: Side, anchor: Strip) {
  require anchor < @size()
  proved require every strip in group { strip < @size() and strip != anchor }
  proved require are_distinct(group)
  claim never panics
  claim is_moved(old self, self, group, side, anchor)

  // Each strip pushes the earlier ones away from the anchor, so the nearest one goes last.
  match side {
    :before => for at, strip in group {
      invariant others_keep_order(old self, self, group)
      invariant every done in 0..at { @distance(group[done], :before, anchor) == at - done }

      // It isn't standing among those already set down, or it would be one of them.
      spec rival = at - (if strip < @size() { @distance(strip, :before, anchor) } else { 0 })
      prove if 0 <= rival < at { group[rival] == strip }
      @move_one(strip, :before, anchor)
    }
    :after => for at, strip in reverse group {
      invariant others_keep_order(old self, self, group)
      invariant every done in at..group.size {
        @distance(group[done], :after, anchor) == done - at + 1
      }

      spec rival = at + (if strip < @size() { @distance(strip, :after, anchor) } else { 0 })
      prove if at < rival < group.size { group[rival] == strip }
      @move_one(strip, :after, anchor)
    }
  }
}

fn Order.move_one(edit self, strip: Strip, side: Side, anchor: Strip) {
  require strip < @size(), anchor < @size(), strip != anchor
  claim never panics
  claim @size() == old @size()
  claim @distance(strip, side, anchor) == 1
  claim others_keep_order(old self, self, [strip])

  // The strips on that side are pushed out by one, as far as any gap that this one leaves.
  claim every other in 0..@size() {
    was = (old self).distance(other, side, anchor)
    if was > 0 and not (0 < (old self).distance(strip, side, anchor) <= was) {
      @distance(other, side, anchor) == was + 1
    }
  }

  _ = @strips.remove(@column_of(strip))
  prove @strips.count_of(anchor) == 1
  column = @strips.find(anchor) else panic("the anchor stays on the table")
  @strips.insert(if side is :before { column } else { column + 1 }, strip)
}

pub spec fn Order.are_apart(self, a: Run, b: Run) -> Bool {
  a.start < a.end <= b.start < b.end <= @size() or b.start < b.end <= a.start < a.end <= @size()
}

// The two strips have traded places, and no other has moved.
pub spec fn is_swapped(was: Order, now: Order, a: Strip, b: Strip) -> Bool {
  now.size() == was.size() and every column, strip in was.strips {
    now.strips[column] == if strip == a { b } else if strip == b { a } else { strip }
  }
}

// The two runs have traded places, and the strips before, between and after them are as they were.
pub spec fn are_runs_swapped(was: Order, now: Order, a: Run, b: Run) -> Bool {
  (left, right) = if a.start < b.start { (a, b) } else { (b, a) }
  now.size() == was.size() and every column, strip in was.strips {
    now.column_of(strip)
      == if column < left.start or column >= right.end {
        column
      } else if column < left.end {
        column + (right.end - left.end)
      } else if column < right.start {
        column + (right.end - right.start) - (left.end - left.start)
      } else {
        column - (right.start - left.start)
      }
  }
}

// The group stands next to the anchor as it's listed, and the other strips have kept their order.
pub spec fn is_moved(was: Order, now: Order, group: [Strip], side: Side, anchor: Strip) -> Bool {
  stands_beside(now, group, side, anchor) and others_keep_order(was, now, group)
}

spec fn stands_beside(order: Order, group: [Strip], side: Side, anchor: Strip) -> Bool {
  anchor < order.size() and every at, strip in group {
    strip < order.size()
      and order.distance(strip, side, anchor)
        == if side is :before { group.size - at } else { at + 1 }
  }
}

// How many columns the strip is from the anchor. It's negative if the strip is on the other side.
spec fn Order.distance(self, strip: Strip, side: Side, anchor: Strip) -> Int {
  require strip < @size(), anchor < @size()

  rightward = @column_of(strip) - @column_of(anchor)
  if side is :after { rightward } else { -rightward }
}

spec fn others_keep_order(was: Order, now: Order, group: [Strip]) -> Bool {
  now.size() == was.size() and every a in 0..was.size() {
    every b in 0..was.size() {
      group.has(a)
        or group.has(b)
        or (now.column_of(a) < now.column_of(b)) == (was.column_of(a) < was.column_of(b))
    }
  }
}

pub spec fn are_distinct<T: Exact + Equal>(items: [T]) -> Bool {
  every later in 0..items.size {
    every earlier in 0..later { items[earlier] != items[later] }
  }
}
