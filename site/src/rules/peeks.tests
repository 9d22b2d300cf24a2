test "in a gale she can need a centimetre more than the sand and her board come to" {
  // On 11 September 1079 the wave is 25 cm tall at this crest, and 23 one step beyond it.
  peek = Peek { tide: 760_784, bend: :eel }
  bore = rides.bore_of(peek.tide)
  expect (bore.wind, bore.height_at(89), bore.height_at(90)) == (:gale, 25, 23)
  expect rides.ride_on(peek.tide) is rides.Ride { distance: 89, ending: :aground, .. }
  expect peek.advice()
    == "The sandbank at 8.9 km stands 5 cm bare. She needs a wave of 26 cm to cross it."
}

test "as the river drops in May, the sand is covered, then awash, and then bare" {
  expect [279, 283, 287].map(tide => Peek { tide, bend: :sulk }.advice()) == [
    "The sandbank at 11.6 km is 1 cm under, so it won't stop her.",
    "The sandbank at 11.6 km is just awash, so it won't stop her.",
    "The sandbank at 11.6 km stands 1 cm bare. She needs a wave of 21 cm to cross it.",
  ]
}
