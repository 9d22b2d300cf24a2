import ../rules/outing
import ../rules/rides { Ending, Ride }
import ./action { Frame }

test "wherever a ride ends, flags that crowd round it stay on the map and clear of all words" {
  set_time_limit(120s)
  mishap = each(Ending.faded, Ending.aground)
  for distance in 1..=200 {
    ending = if distance == 200 { Ending.home } else { mishap }
    ride = Ride { tide: 297, distance, ending }
    beat = outing.finish(ride) + 1_000
    outcry =
      action.bubble_of(Frame { ride, beat, now: 0, seconds: 0.0, is_blur: false, guests: none })
    words = (outcry else panic("she's crying out")).area()
    for near in max(distance - 20, 0)..=min(distance + 20, 200) {
      flags = Markers {
        ridden: near,
        waiting: near,
        hovered: (near - 1).abs(),
        recalled: none,
        is_home: ending == :home,
        outcry,
      }.flags()

      expect flags.size == 3
      for i, flag in flags {
        expect flag.cloth.top > 0.0 and not flag.cloth.overlaps(words)
        expect not flags[..i].any(other => other.cloth.overlaps(flag.cloth))
      }
    }
  }
}

test "a flag with nothing in its way flies as usual" {
  for step in 0..=200 {
    far = (step + 100) % 201
    flags = Markers {
      ridden: far,
      waiting: step,
      hovered: step,
      recalled: none,
      is_home: false,
      outcry: none,
    }.flags()

    expect flags.map(flag => flag.cloth) == [usual_cloth(far, false), usual_cloth(step, false)]
  }
}
