import ../lettering/alphabet

expect summary(Ride { tide: 0, distance: 29, ending: :aground }) == "ran aground at Gull Elbow"

test "all year she never repeats herself twice running, or needs a letter that she can't write" {
  letters = alphabet.letters().map(letter => letter.character)
  written = List.filled_by(706, tide => remark(rides.ride_on(tide)))
  for i, line in written {
    expect i == 0 or line != written[i - 1]
    for character in line.chars { expect letters.has(character) }
  }
}

test "she says how each party went, in letters that she can write" {
  letters = alphabet.letters().map(letter => letter.character)
  (is_triumph, word) = each((true, "triumph"), (false, "washout"))
  line = party_remark(is_triumph, each(0..3))
  expect line.contains(word)
  for character in line.chars { expect letters.has(character) }
}

test "she doesn't say that nobody saw, when the village was there" {
  ride = Ride { tide: 2, distance: 200, ending: :home }
  expect remark(ride).contains("Nobody saw")
  expect remark(ride, has_guests: true) == "Door to door, and everybody saw."
}
