test "a kilometre is as long in one bend as in another" {
  for step in 0..home {
    expect at(F64(step)).distance_to(at(F64(step + 1))).is_near(8.0, 0.001)
  }
}

test "both banks stay on the map all the way to her garden" {
  across = each(-1.0, 1.0)
  for step in 0..=home {
    bank = at(F64(step), across)
    expect 0.0 < bank.x < map_width and 0.0 < bank.y < map_height
  }
}

test "pointing at the river finds the step that's drawn there" {
  for step in 0..=home { expect step_under(at(F64(step))) == step }
}

test "from bank to bank the river keeps its own distances, even beside her garden" {
  across = each(-1.0, -0.5, 0.5, 1.0)
  for step in 0..=home { expect step_under(at(F64(step), across)) == step }
}
