import ./calendar { Year, day, last_year, month_at, new_year }

fn sand_on(year: Year, day_number: Int) -> List<Sandbank> {
  Bend.all.map(bend => sandbank_at(new_year(year) + day_number * day, bend))
}

expect [0, 24, 25, 199, 200].map(step => bend_at(step)) == [:noose, :noose, :gull, :nearly, :nearly]
expect distance_text(7) == "0.7 km" and distance_text(home) == "20.0 km"

test "in every year, each winter month has a week of flood" {
  set_time_limit(120s)
  for year in 1..=last_year {
    var flooded = [0; 12]
    for number in 0..365 {
      noon = new_year(year) + number * day + day / 2
      if floods.rise_at(noon) > 0 { flooded[Int(month_at(noon))] += 1 }
    }

    expect (year, flooded) == (year, [7, 7, 0, 0, 0, 0, 0, 0, 0, 0, 0, 7])
  }
}

test "in every year, each flood leaves nearly every sandbank in a new place" {
  set_time_limit(120s)
  for year in 1..=last_year {
    for (first_day, last_day) in [(0, 31), (31, 59), (334, 365)] {
      (was, now) = (sand_on(year, first_day), sand_on(year, last_day))
      moved = List.filled_by(8, i => (was[i].crest, was[i].side) != (now[i].crest, now[i].side))
      expect moved.count(has_moved => has_moved) >= 7
    }
  }
}

test "sand creeps, and never jumps" (year: Year) {
  for number in 0..365 {
    (today, tomorrow) = (sand_on(year, number), sand_on(year, number + 1))
    for i in 0..8 { expect (today[i].crest - tomorrow[i].crest).abs() <= 2 }
  }
}
