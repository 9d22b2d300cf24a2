// Chance with no memory. The same question always gets the same answer, so it can't matter in what
// order the tides are looked at, or how many are skipped.

pub type Topic = wind | sky | flood_day | flood_peak | crest | top | side

// Gives a number from `low` to `high`, inclusive.
pub fn roll(topic: Topic, turn: Int, low: i32, high: i32) -> Int {
  require low <= high
  claim low <= result <= high

  Int(low) + scramble(u32.wrap(turn) *% 16 +% u32(Int(topic))) % (Int(high) - low + 1)
}

pub fn scramble(seed: u32) -> u32 {
  var bits = (seed +% 0x9e3779b9) *% 0x21f0aaad
  bits = (bits ^ (bits >> 15)) *% 0x735a2d97
  bits = (bits ^ (bits >> 13)) *% 0x846ca68b
  bits ^ (bits >> 16)
}

expect Set.of(List.filled_by(100, turn => roll(:wind, turn, -2, 3))).size == 6
