// The river between the slipway and her garden: eight bends, each with a pool and a sandbank.
// Heights are in centimetres above the lowest water of summer.
import ./calendar { Time, day_of_year }
import ./dice
import ./floods

// Distances are in steps of 100 metres, counted upstream from the slipway.
pub const home = 200
pub const steps_a_bend = 25
pub type Step = Int where 0 <= it <= home

// `pool` is the summer depth of the bend's deep side, and its sand never piles above
// `highest_sand`.
pub table Bend | title: Str     | pool: Int | highest_sand: i32 {
  noose        | "The Noose"    | 340       | 24
  gull         | "Gull Elbow"   | 290       | 22
  parson       | "Parson's Dip" | 310       | 20
  eel          | "Eel Corner"   | 220       | 18
  sulk         | "Long Sulk"    | 180       | 16
  teapot       | "The Teapot"   | 230       | 14
  heron        | "Heron Hook"   | 140       | 12
  nearly       | "Nearly There" | 110       | 10
}

pub fn bend_at(step: Step) -> Bend { Bend.all[min(step, home - 1) / steps_a_bend] }

pub fn Bend.middle(self) -> Step { Int(self) * steps_a_bend + steps_a_bend / 2 }

pub fn distance_text(steps: Step) -> Text { "{steps / 10}.{steps % 10} km" }

// The bank is highest at the step `crest`. `side` runs from -100, by the left bank as she rides, to
// 100 by the right.
pub data Sandbank { crest: Step, top: Int, side: Int } where 3 <= top <= 24 and -100 <= side <= 100

// Where a bend's sand lies until this flood comes.
fn sand_before(flood: Int, bend: Bend) -> Sandbank {
  require 0 <= flood <= 200_000
  claim 6 <= result.crest - Int(bend) * steps_a_bend <= 18 and result.top <= bend.highest_sand

  turn = flood * Bend.all.size + Int(bend)
  Sandbank {
    crest: Int(bend) * steps_a_bend + dice.roll(:crest, turn, 6, 18),
    top: dice.roll(:top, turn, 3, bend.highest_sand),
    side: dice.roll(:side, turn, -100, 100),
  }
}

fn shove(from: Int, to: Int, elapsed: Int) -> Int {
  require 0 <= elapsed < floods.duration
  claim min(from, to) <= result <= max(from, to)

  from + (to - from) * elapsed / floods.duration
}

pub fn sandbank_at(time: Time, bend: Bend) -> Sandbank {
  claim 6 <= result.crest - Int(bend) * steps_a_bend <= 18 and result.top <= bend.highest_sand

  floods.Progress { flood, elapsed } = floods.progress_at(time)
  from = sand_before(flood, bend)
  to = sand_before(flood + 1, bend)
  Sandbank {
    crest: shove(from.crest, to.crest, elapsed),
    top: shove(from.top, to.top, elapsed),
    side: shove(from.side, to.side, elapsed),
  }
}

// The height of the water that the bore runs into. It's lowest for the weeks around 17 July.
pub fn level_at(time: Time) -> Int {
  claim 0 <= result <= 200

  from_driest = (day_of_year(time) - 197).abs()
  (from_driest - 30).clamp(0, 120) / 2 + floods.rise_at(time)
}

pub fn pool_depth(time: Time, bend: Bend) -> Int {
  // The pool and the sandbank are under the same water, which a flood deepens.
  claim result - bend.pool == cover(time, bend) + sandbank_at(time, bend).top
  claim result >= bend.pool + floods.rise_at(time)

  bend.pool + level_at(time)
}

// How much water covers the top of a bend's sandbank. It's negative if the sand is bare.
pub fn cover(time: Time, bend: Bend) -> Int { level_at(time) - sandbank_at(time, bend).top }

// How far the sand stands out of the water at a step, or 0 if it's covered.
pub fn bare_sand(time: Time, step: Step) -> Int {
  claim 0 <= result <= max(0, bend_at(step).highest_sand - level_at(time))

  bank = sandbank_at(time, bend_at(step))
  from_crest = step - bank.crest
  max(0, bank.top - from_crest * from_crest - level_at(time))
}

// A bank is barest at its crest, and is never bare where one bend gives way to the next.
pub proof fn is_barest_at_the_crest(time: Time, step: Step) {
  claim bare_sand(time, step) <= max(0, -cover(time, bend_at(step)))
  claim if step == sandbank_at(time, bend_at(step)).crest {
    bare_sand(time, step) == max(0, -cover(time, bend_at(step)))
  }

  claim if step % steps_a_bend == 0 { bare_sand(time, step) == 0 }
}

// A bank is a centimetre lower one step from its crest, and at least two more for each step after.
pub proof fn falls_away_from_the_crest(time: Time, bend: Bend, step: Step) {
  require bend_at(step) == bend

  spec away = (step - sandbank_at(time, bend).crest).abs()
  claim if away <= 1 { bare_sand(time, step) == max(0, -cover(time, bend) - away) }
  claim if away >= 1 {
    bare_sand(time, step) <= max(0, -cover(time, bend) - 2 * away + 1)
  }
}

pub proof fn only_floods_move_sand(time: Time, later: Time, bend: Bend) {
  require time <= later <= time + calendar.day
  require floods.rise_at(time) == 0 and floods.rise_at(later) == 0
  claim sandbank_at(time, bend) == sandbank_at(later, bend)
}

// Every bank is bare all through July, and covered from December to February.
pub proof fn summer_lays_sand_bare(time: Time, bend: Bend) {
  claim if 181 <= day_of_year(time) < 212 { cover(time, bend) < 0 }
  claim if day_of_year(time) < 59 or day_of_year(time) >= 334 { cover(time, bend) > 0 }
}
