fn moved(group: [Strip], side: Side, anchor: Strip) -> List<Strip> {
  var order = original(5)
  order.move(group, side, anchor)
  order.strips
}

expect moved([4], :before, 0) == [4, 0, 1, 2, 3]
expect moved([0], :after, 4) == [1, 2, 3, 4, 0]
expect moved([4, 0], :after, 2) == [1, 2, 4, 0, 3]
expect moved([4, 0], :before, 2) == [1, 4, 0, 2, 3]
expect moved([3, 2, 1, 0], :after, 4) == [4, 3, 2, 1, 0]
expect moved([2], :after, 1) == [0, 1, 2, 3, 4]

test "swap_strips finds its strips wherever they are" {
  var order = original(4)
  order.swap_strips(0, 3)
  order.swap_strips(0, 1)
  order.swap_strips(2, 2)
  expect order.strips == [3, 0, 2, 1]
}

test "runs of different lengths trade places, and the strips between them stay between" {
  (short, long) = (Run { start: 1, end: 2 }, Run { start: 3, end: 6 })
  (a, b) = each((short, long), (long, short))
  var order = original(7)
  order.swap_runs(a, b)
  expect order.strips == [0, 3, 4, 5, 2, 1, 6]
}

test "strips are joined only from left to right" {
  order = original(3)
  expect order.are_joined(0, 1) and order.are_joined(1, 2)
  expect not order.are_joined(1, 0) and not order.are_joined(0, 2) and not order.are_joined(2, 0)
}
