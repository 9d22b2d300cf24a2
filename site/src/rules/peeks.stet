// What a peek at a bend says. It's advice on where to plant a flag, so it's about the flag's bore.
import ./calendar { Time }
import ./diary { Diary }
import ./rides { least_wave }
import ./river { Bend, Step, distance_text }
import ./tides { Tide }

pub data Peek { tide: Tide, bend: Bend }

// When the year has no bore left to flag, a peek stays with its last.
pub fn at(page: Diary, bend: Bend) -> Peek {
  claim result.bend == bend
  claim if page.next_tide() is some(flagged) { result.tide == flagged }

  Peek { tide: page.next_tide() else page.current().tide, bend }
}

pub fn Peek.time(self) -> Time { tides.time_of(@tide) }

pub fn Peek.cover(self) -> Int { river.cover(@time(), @bend) }

fn Peek.crest(self) -> Step { river.sandbank_at(@time(), @bend).crest }

pub fn Peek.advice(self) -> Text {
  cover = @cover()
  bank = "The sandbank at {distance_text(@crest())}"
  if cover > 0 { return "{bank} is {cover} cm under, so it won't stop her." }
  if cover == 0 { return "{bank} is just awash, so it won't stop her." }
  "{bank} stands {-cover} cm bare. She needs a wave of {least_wave - cover} cm to cross it."
}
