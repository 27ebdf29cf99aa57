// The pieces that ties make of the table. A piece is a run of tied strips, or a lone strip.
//
// Nothing here is given the stone, so a wrong tie is treated just as a right one is.
import ./order { Join, Order, Run, Side }
import ./stone { Strip }

pub data Pieces { table: Order, ties: List<Join> }

pub data NamedTwice { strip: Strip }

// Returns the columns that the strip's piece stands in.
pub fn Pieces.run_of(self, strip: Strip) -> Run {
  require strip < @table.size()

  var start = @table.column_of(strip), end = start + 1
  while start > 0 and @is_tied_at(start) { start -= 1 }
  while end < @table.size() and @is_tied_at(end) { end += 1 }
  Run { start, end }
}

// Returns the strips of this strip's piece, from left to right.
pub fn Pieces.piece_of(self, strip: Strip) -> List<Strip> {
  require strip < @table.size()

  run = @run_of(strip)
  copy @table.strips[run.start..run.end]
}

// Returns the strip at one end of this strip's piece.
pub fn Pieces.edge_of(self, strip: Strip, side: Side) -> Strip {
  require strip < @table.size()

  run = @run_of(strip)
  @table.strips[if side is :before { run.start } else { run.end - 1 }]
}

// Replaces each strip in a list with its whole piece. Several strips of one piece may follow one
// another from left to right, and count as that piece once.
pub fn Pieces.expand(self, named: [Strip]) -> List<Strip> {
  var strips = List<Strip>()
  for at, strip in named {
    if not strips.has(strip) {
      strips.extend(@piece_of(strip))
    } else if not @leads_to(named[at - 1], strip) {
      fail NamedTwice { strip }
    }
  }

  strips
}

// Returns true if `later` is further right in the same piece.
fn Pieces.leads_to(self, earlier: Strip, later: Strip) -> Bool {
  require earlier < @table.size(), later < @table.size()

  @run_of(later).start <= @table.column_of(earlier) < @table.column_of(later)
}

// Returns true if the strip in this column is tied to the one on its left.
fn Pieces.is_tied_at(self, column: Size) -> Bool {
  require 1 <= column < @table.size()

  @ties.has(@table.join_at(column))
}

// Every join from one of the strips to the other is tied.
pub spec fn Pieces.share_a_piece(self, a: Strip, b: Strip) -> Bool {
  a < @table.size() and b < @table.size() and every column in 1..@table.size() {
    (@table.column_of(a) < column) == (@table.column_of(b) < column) or @is_tied_at(column)
  }
}

// A strip whose piece is in the list already comes straight after a strip that's further left in
// it.
pub spec fn Pieces.are_named_once(self, named: [Strip]) -> Bool {
  every at in 1..named.size {
    if any earlier in named[..at] { @share_a_piece(earlier, named[at]) } {
      @share_a_piece(named[at - 1], named[at])
        and @table.column_of(named[at - 1]) < @table.column_of(named[at])
    }
  }
}

// The pieces of these strips, end to end, each where it's first named.
pub spec fn Pieces.whole(self, named: [Strip]) -> [Strip] {
  last = named.last() else return []
  earlier = @whole(named[..named.size - 1])
  if earlier.has(last) or last >= @table.size() { earlier } else { earlier + @piece_of(last) }
}
