// The lemmas about which strips are joined, for the proofs of other modules.
part of order

// Setting a group down beside the anchor parts no two other strips.
pub proof fn bystanders_stay_joined(
  was: Order,
  now: Order,
  group: [Strip],
  side: Side,
  anchor: Strip,
  left: Strip,
  right: Strip,
) {
  require is_moved(was, now, group, side, anchor), was.are_joined(left, right)
  require anchor != if side is :after { left } else { right }
  require not group.has(left), not group.has(right)

  claim now.are_joined(left, right)

  // If one of the group came between them, one of them would be the anchor or in the group too.
  if side is :after {
    spec next = now.strips[now.column_of(left) + 1]
    prove now.column_of(next) == now.column_of(left) + 1
    if group.find(next) is some(at) {
      prove at == 0 or now.distance(group[at - 1], :after, anchor) == at
    }
  } else {
    spec previous = now.strips[now.column_of(right) - 1]
    prove now.column_of(previous) == now.column_of(right) - 1
    if group.find(previous) is some(at) {
      prove at == group.size - 1
        or now.distance(group[at + 1], :before, anchor) == group.size - at - 1
    }
  }
}

// Nor does it part two that follow one another in the group.
pub proof fn group_is_joined(
  was: Order,
  now: Order,
  group: [Strip],
  side: Side,
  anchor: Strip,
  at: Size,
) {
  require is_moved(was, now, group, side, anchor), 1 <= at < group.size

  claim now.are_joined(group[at - 1], group[at])
}

pub proof fn joins_make_a_run(table: Order, strips: [Strip], at: Size) {
  require at < strips.size,
    every strip in strips { 0 <= strip < table.size() },
    table.has_in_a_row(strips)

  claim table.column_of(strips[at]) == table.column_of(strips[0]) + at

  if at > 0 { joins_make_a_run(table, strips, at - 1) }
}

pub proof fn joins_are_fewer_than_strips(order: Order, joins: [Join]) {
  require order.size() > 0, are_distinct(joins)
  require every join in joins { order.are_joined(join.left, join.right) }

  claim joins.size < order.size()

  pigeonhole_in_range(
    joins,
    join => if join.right < order.size() { order.column_of(join.right) } else { 0 },
    1,
    order.size(),
  )
}
