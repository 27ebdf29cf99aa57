// The pieces that ties make of the table. A piece is a run of tied strips, or a lone strip.
//
// Nothing here is given the stone, so a wrong tie is treated just as a right one is.
part proofs/pieces

import ./order { Join, Order, Run, Side, are_distinct, are_runs_swapped, is_moved }
import ./stone { Strip }
import ./ties { Ties }

pub data Pieces { table: Order, ties: Ties }

pub data NamedTwice { strip: Strip }

// Returns the columns that the strip's piece stands in.
pub fn Pieces.run_of(self, strip: Strip) -> Run {
  require strip < @table.size()
  claim never panics
  claim result.start <= @table.column_of(strip) < result.end and @is_piece(result)

  var start = @table.column_of(strip), end = start + 1
  while start > 0 and @is_tied_at(start) {
    invariant every column in start + 1..end { @is_tied_at(column) }

    start -= 1
  }

  while end < @table.size() and @is_tied_at(end) { end += 1 }
  Run { start, end }
}

// Returns the strips of this strip's piece, from left to right.
pub fn Pieces.piece_of(self, strip: Strip) -> List<Strip> {
  require strip < @table.size()
  claim never panics
  claim every other in result { other < @table.size() }
  claim every other in 0..@table.size() { result.has(other) == @share_a_piece(strip, other) }
  claim are_distinct(result) and @is_of_whole_pieces(result)
  claim every at in 1..result.size { @ties.has(Join { left: result[at - 1], right: result[at] }) }

  run = @run_of(strip)
  piece = copy @table.strips[run.start..run.end]
  prove every at, each in piece {
    each < @table.size() and @table.column_of(each) == run.start + at
  }

  piece
}

// Returns the strip at one end of this strip's piece.
pub fn Pieces.edge_of(self, strip: Strip, side: Side) -> Strip {
  require strip < @table.size()
  claim never panics
  claim @share_a_piece(strip, result) and @is_edge(result, side)

  run = @run_of(strip)
  @table.strips[if side is :before { run.start } else { run.end - 1 }]
}

// Replaces each strip in a list with its whole piece. Several strips of one piece may follow one
// another from left to right, and count as that piece once.
pub fn Pieces.expand(self, named: [Strip]) -> List<Strip> {
  proved require every strip in named { strip < @table.size() }
  claim never panics
  claim succeeds == @are_named_once(named)
  claim if fails NamedTwice { strip } { strip < @table.size() }
  claim if succeeds { result == @whole(named) and @are_pieces_of(result, named) }

  var strips = List<Strip>()
  for at, strip in named {
    invariant @are_pieces_of(strips, named[..at])

    if not strips.has(strip) {
      proof adding_a_piece(self, strips, @piece_of(strip), named[..at], strip)
      strips.extend(@piece_of(strip))
    } else if not @leads_to(named[at - 1], strip) {
      fail NamedTwice { strip }
    }
  }

  strips
}

// Returns true if `later` is further right in the same piece.
fn Pieces.leads_to(self, earlier: Strip, later: Strip) -> Bool {
  require earlier < @table.size(), later < @table.size()
  claim result
    == (@share_a_piece(earlier, later) and @table.column_of(earlier) < @table.column_of(later))

  @run_of(later).start <= @table.column_of(earlier) < @table.column_of(later)
}

// Returns true if the strip in this column is tied to the one on its left.
pub fn Pieces.is_tied_at(self, column: Size) -> Bool {
  require 1 <= column < @table.size()

  @ties.has(@table.join_at(column))
}

// Every join from one of the strips to the other is tied.
pub spec fn Pieces.share_a_piece(self, a: Strip, b: Strip) -> Bool {
  a < @table.size() and b < @table.size() and every column in 1..@table.size() {
    (@table.column_of(a) < column) == (@table.column_of(b) < column) or @is_tied_at(column)
  }
}

// A strip whose piece is in the list already comes straight after a strip that's further left in
// it.
pub spec fn Pieces.are_named_once(self, named: [Strip]) -> Bool {
  every at in 1..named.size {
    if any earlier in named[..at] { @share_a_piece(earlier, named[at]) } {
      @share_a_piece(named[at - 1], named[at])
        and @table.column_of(named[at - 1]) < @table.column_of(named[at])
    }
  }
}

// The pieces of these strips, end to end, each where it's first named.
pub spec fn Pieces.whole(self, named: [Strip]) -> [Strip] {
  last = named.last() else return []
  earlier = @whole(named[..named.size - 1])
  if earlier.has(last) or last >= @table.size() { earlier } else { earlier + @piece_of(last) }
}

// The run is tied all along, and to nothing outside it.
pub spec fn Pieces.is_piece(self, run: Run) -> Bool {
  run.start < run.end <= @table.size()
    and (run.start == 0 or not @is_tied_at(run.start))
    and (run.end == @table.size() or not @is_tied_at(run.end))
    and every column in run.start + 1..run.end { @is_tied_at(column) }
}

// The strip isn't tied on this side.
pub spec fn Pieces.is_edge(self, strip: Strip, side: Side) -> Bool {
  strip < @table.size() and every column in 1..@table.size() {
    not @is_tied_at(column)
      or strip != @table.strips[if side is :before { column } else { column - 1 }]
  }
}

// The list has each strip of the named pieces once, and no other.
pub spec fn Pieces.are_pieces_of(self, strips: [Strip], named: [Strip]) -> Bool {
  are_distinct(strips)
    and @is_of_whole_pieces(strips)
    and (every strip in strips { strip < @table.size() })
    and every strip in 0..@table.size() {
      strips.has(strip) == any other in named { @share_a_piece(other, strip) }
    }
}

// In the list, each strip has beside it the ones that it's tied to.
pub spec fn Pieces.is_of_whole_pieces(self, strips: [Strip]) -> Bool {
  every column in 1..@table.size() {
    (left, right) = (@table.strips[column - 1], @table.strips[column])
    not @is_tied_at(column) or every at, strip in strips {
      (strip != left or (at + 1 < strips.size and strips[at + 1] == right))
        and (strip != right or (at > 0 and strips[at - 1] == left))
    }
  }
}
