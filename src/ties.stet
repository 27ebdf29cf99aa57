// A tie is a join that holds its two strips together as they move.
import ./order { Join, Order }

// The player's ties show as +, and can be cut. A hint's show as =, and are listed as they were
// given.
pub data Ties { by_player: List<Join> = [], by_hint: List<Join> = [] }

pub fn Ties.has(self, join: Join) -> Bool { @by_player.has(join) or @by_hint.has(join) }

// Returns true if the order has each tie's two strips side by side.
pub fn Ties.hold_in(self, order: Order) -> Bool {
  claim result == every tie in @all() { order.are_joined(tie.left, tie.right) }

  order.has_joins(@by_player) and order.has_joins(@by_hint)
}

pub fn Ties.hints_only(self) -> Ties { Ties { by_hint: @by_hint } }

pub spec fn Ties.all(self) -> [Join] { @by_player + @by_hint }
