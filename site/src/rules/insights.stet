// What she makes of the margin, as it fills up.

// `rides` is how many she has had, in all her years, when the thought comes to her.
pub table Insight | rides: Int | thought: Str {
  habit           | 0          | "One stroke for each ride, as long as the ride. Just to keep count."
  patience        | 2          | "Only seven hundred tides to go. Hurry the calendar, and watch the margin."
  frill           | 12         | "They're getting shorter. Is it me?"
  rhythm          | 34         | "Long ones, short ones, long ones again. The margin is going frilly."
  fortnight       | 64         | "Every frill takes a fortnight. What else takes a fortnight?"
  moon            | 91         | "Walked home under a full moon, and stopped dead. I've been drawing the MOON!"
  equinox         | 190        | "A scallop for every new moon and every full one, and the longest by the equinox."
  almanac         | 560        | "Both equinoxes! It isn't a surfing diary at all. It's the moon's calendar."
}

pub fn after(ride_count: Size) -> Insight {
  Insight.all.last_where(insight => insight.rides <= ride_count)
    else panic("the first needs no rides")
}

pub fn Insight.includes(self, earlier: Insight) -> Bool { @rides >= earlier.rides }

expect after(90) == :fortnight and after(91) == :moon
