// The strips on the table, from left to right, and the ways to move them.
import ./stone { Strip }

pub type Order { pub readonly strips: List<Strip> }
  // Each strip is on the table exactly once, and nothing else is.
  claim every strip in 0..@strips.size { @strips.count_of(strip) == 1 }
  claim every strip in @strips { strip < @strips.size }

pub type Side = before | after

// Returns the strips as they stood in the unbroken stone.
pub fn original(width: Size) -> Order {
  claim result.strips.size == width
  claim every column in 0..width { result.strips[column] == column }

  Order { strips: List.filled_by(width, column => column) }
}

pub fn Order.size(self) -> Size { @strips.size }

pub fn Order.column_of(self, strip: Strip) -> Size {
  require strip < @size()
  claim result < @size() and @strips[result] == strip

  @strips.find(strip) else panic("every strip is on the table")
}

// Returns true if `right` stands directly to the right of `left`.
pub fn Order.are_joined(self, left: Strip, right: Strip) -> Bool {
  any column in 1..@size() { @strips[column - 1] == left and @strips[column] == right }
}

pub fn Order.swap(edit self, a: Strip, b: Strip) {
  require a < @size(), b < @size()
  claim @size() == old @size()
  claim every column, strip in old @strips {
    @strips[column] == if strip == a { b } else if strip == b { a } else { strip }
  }

  @strips.swap(@column_of(a), @column_of(b))
}

// Lifts the group out, and sets it down next to the anchor in the order that it's listed. The
// anchor can't be in the group.
pub fn Order.move(edit self, group: [Strip], side: Side, anchor: Strip) {
  require anchor < @size()
  claim @size() == old @size()
  claim if side is :after and group.size > 0 { @are_joined(anchor, group[0]) }

  // Each strip pushes the earlier ones away from the anchor, so the nearest one goes last.
  match side {
    :before => for strip in group { @move_one(strip, :before, anchor) }
    :after => for strip in reverse group { @move_one(strip, :after, anchor) }
  }
}

fn Order.move_one(edit self, strip: Strip, side: Side, anchor: Strip) {
  require strip < @size(), anchor < @size(), strip != anchor
  claim @size() == old @size()
  claim if side is :after { @are_joined(anchor, strip) }

  _ = @strips.remove(@column_of(strip))
  column = @strips.find(anchor) else panic("the anchor stays on the table")
  @strips.insert(if side is :before { column } else { column + 1 }, strip)
}
