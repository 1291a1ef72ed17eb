// The eight slots that a reader can be in, and the one order that they're numbered in.
//
// Positions alternate between the reader's two buckets: 0 is the left one's first slot, 1 is the
// right one's, and so on. Among slots that tie, a newcomer takes the lowest position. A save gives
// each record's position, so that a restore can put it back and ties go as they would have. So this
// order is part of the format (save_format.stet).
import ./bucket { Slot, slots_per_bucket }
import ./hashing { Home, Side }

pub const position_count = 2 * slots_per_bucket
pub type Position = Int where 0 <= it < position_count

// A slot of the table.
pub data Place { bucket: Size, slot: Slot }

pub inline fn position_of(slot: Slot, side: Side) -> Position { 2 * slot + Int(side) }

// The slot at a position, for a reader who has these buckets.
pub inline fn place_at(home: Home, position: Position) -> Place {
  Place { bucket: if position % 2 == 0 { home.left } else { home.right }, slot: position / 2 }
}

// A position leads back to the slot that it was made from.
claim every home: Home, slot: Slot {
  place_at(home, position_of(slot, :left)) == Place { bucket: home.left, slot }
    and place_at(home, position_of(slot, :right)) == Place { bucket: home.right, slot }
}
