// The lemmas behind the rule that tied strips stay together.
part of pieces

// Every tie on the table holds in this other order too.
pub spec fn Pieces.are_kept_by(self, now: Order) -> Bool {
  every tie in @ties.all() {
    if @table.are_joined(tie.left, tie.right) { now.are_joined(tie.left, tie.right) }
  }
}

pub proof fn moving_keeps_ties(
  pieces: Pieces,
  now: Order,
  group: [Strip],
  side: Side,
  anchor: Strip,
) {
  require is_moved(pieces.table, now, group, side, anchor)
  require pieces.is_of_whole_pieces(group), pieces.is_edge(anchor, side)

  claim pieces.are_kept_by(now)

  prove every tie in pieces.ties.all() {
    if pieces.table.are_joined(tie.left, tie.right) { now.are_joined(tie.left, tie.right) }
  } by {
    prove pieces.is_tied_at(pieces.table.column_of(tie.right))

    // A tie is either inside the group, and moves with it, or has neither of its strips there.
    if not group.has(tie.right) {
      order.bystanders_stay_joined(pieces.table, now, group, side, anchor, tie.left, tie.right)
    }
  }
}

pub proof fn lining_up_keeps_ties(pieces: Pieces, now: Order, strips: [Strip]) {
  require strips.size > 0, is_moved(pieces.table, now, strips[1..], :after, strips[0])
  require pieces.is_of_whole_pieces(strips)

  claim pieces.are_kept_by(now)
  claim every at in 1..strips.size { now.are_joined(strips[at - 1], strips[at]) }

  prove every tie in pieces.ties.all() {
    if pieces.table.are_joined(tie.left, tie.right) { now.are_joined(tie.left, tie.right) }
  } by {
    prove pieces.is_tied_at(pieces.table.column_of(tie.right))
    if not strips.has(tie.right) {
      order.bystanders_stay_joined(
        pieces.table,
        now,
        strips[1..],
        :after,
        strips[0],
        tie.left,
        tie.right,
      )
    }
  }
}

pub proof fn swapping_keeps_ties(pieces: Pieces, now: Order, a: Run, b: Run) {
  require pieces.is_piece(a), pieces.is_piece(b), pieces.table.are_apart(a, b)
  require are_runs_swapped(pieces.table, now, a, b)

  claim pieces.are_kept_by(now)
}

proof fn adding_a_piece(
  pieces: Pieces,
  strips: [Strip],
  piece: [Strip],
  named: [Strip],
  strip: Strip,
) {
  require pieces.are_pieces_of(strips, named), strip < pieces.table.size(), not strips.has(strip)
  require are_distinct(piece), pieces.is_of_whole_pieces(piece)
  require every other in piece { other < pieces.table.size() }
  require every other in 0..pieces.table.size() {
    piece.has(other) == pieces.share_a_piece(strip, other)
  }

  claim pieces.are_pieces_of(strips + piece, named + [strip])

  // Two pieces that had a strip in common would be the same piece.
  prove every other in piece { not strips.has(other) }
}
