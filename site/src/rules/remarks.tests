import ../lettering/alphabet

expect summary(Ride { tide: 0, distance: 29, ending: :aground }) == "ran aground at Gull Elbow"

test "all year she never repeats herself twice running, or needs a letter that she can't write" {
  letters = alphabet.letters().map(letter => letter.character)
  written = List.filled_by(706, tide => remark(rides.ride_on(tide)))
  for i, line in written {
    expect i == 0 or line != written[i - 1]
    for character in line.chars { expect letters.has(character) }
  }
}
