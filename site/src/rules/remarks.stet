// What she says when a ride ends, and what she writes afterward.
import ./calendar { Season, day, hour, month_at }
import ./rides { Ending, Ride }
import ./river { bend_at, home }
import ./tides
import ./weather

pub table outcry(ending: Ending) -> Str {
  :faded       => "It's fizzled out!"
  :aground     => "Oof. Sand!"
  :blown_flat  => "Blown flat!"
  :flooded_out => "Too much flood!"
  :home        => "HOME!"
}

pub fn summary(ride: Ride) -> Text {
  if ride.ending == :home { return "all the way home" }
  "{ride.ending.label} at {bend_at(ride.distance).title}"
}

type Mood =
  | triumphant
  | so_close
  | beached
  | muddy
  | windswept
  | brief
  | frozen
  | rained_on
  | sleepy
  | idle(Season)

fn mood_after(ride: Ride) -> Mood {
  time = tides.time_of(ride.tide)
  match ride.ending {
    :home => :triumphant
    _ if ride.distance >= home - 10 => :so_close
    :aground => :beached
    :flooded_out => :muddy
    :blown_flat => :windswept
    :faded if ride.distance < 55 => :brief
    :faded if weather.sky_at(time) == :snow => :frozen
    :faded if weather.sky_at(time) == :rain => :rained_on
    :faded if time % day < 4 * hour => :sleepy
    :faded => :idle(month_at(time).season)
  }
}

fn lines_for(mood: Mood, has_guests: Bool) -> List<Text> {
  match mood {
    :triumphant => [
      "Stepped off into my own rhubarb. Kettle on!",
      "All the way! Waved at every single cow.",
      if has_guests {
        "Door to door, and everybody saw."
      } else {
        "Door to door. Nobody saw but the cat."
      },
      "Landed on the lawn. Didn't know what to do with my legs.",
      "No walk today! The cows will be worried.",
    ]
    :so_close => [
      "I could SEE my washing line.",
      "Close enough to smell the compost.",
      "The cat watched me go under, and went indoors.",
      "Considering moving the garden.",
    ]
    :beached => [
      "Who put that there? February did.",
      "The board stopped. I carried on.",
      "Sand in the sandwiches. Sand in everything.",
      "Sat there and pretended I'd meant to.",
      "A heron walked past me. Walked.",
      "Have claimed the island, and named it Bother.",
    ]
    :muddy => [
      "Like surfing up a pot of gravy.",
      "Met somebody's shed coming the other way.",
      "River 1, sea 0.",
      "All this water is moving the sand. I can hear it.",
      "Swallowed a fair bit of the next county.",
    ]
    :windswept => [
      "The wind combed it flat as a tablecloth.",
      "My hat is on its way to sea.",
      "Overtook a gull. It was going backwards.",
      "Would have been a good one, without that wind.",
      "Shouted at the weather. Got it all back.",
    ]
    :brief => [
      "I've had bigger waves in the bath.",
      "More of a rumour than a wave.",
      "A duck stayed on longer than I did.",
      "Hardly worth getting wet. Such a long walk.",
      "Is this even surfing?",
    ]
    :frozen => [
      "Snow on the board. Snow on the cows.",
      "Can't feel my feet. Assume they came too.",
      "The wetsuit is standing up by itself in the porch.",
    ]
    :rained_on => [
      "Wet from both directions.",
      "The vicar offered me an umbrella.",
      "Rain. At least it rinsed the mud off.",
    ]
    :sleepy => [
      "Just me and an owl.",
      "Walked into a cow in the dark. We both apologised.",
      "Who needs sleep? I do.",
      "You hear it long before you see it.",
      "Had my pyjamas on underneath.",
    ]
    :idle(season) => in_season(season) + [
      "It just sort of sighed, and lay down.",
      "The cows said nothing. Loudly.",
      "Lovely while it lasted.",
      "Tomorrow, then. Fifty minutes later.",
      "Squelched the whole way back.",
      "Have named the big cow Marjorie.",
      "The bus wouldn't take the board.",
      "Sank with dignity.",
    ]
  }
}

fn in_season(season: Season) -> List<Text> {
  match season {
    :winter => [
      "Ice in my eyebrows.",
      "Thought about soup throughout.",
      "Two pairs of socks. No use.",
    ]
    :spring => ["Lambs raced me, and won.", "An elver in each boot.", "Should be sowing the beans."]
    :summer => [
      "Water like warm tea.",
      "A dragonfly rode on the nose.",
      "Dry before I reached the stile.",
    ]
    :autumn => [
      "Blackberries on the way back.",
      "Surfed through windfall apples.",
      "Leaves down my neck.",
    ]
  }
}

// She goes through her lines in turn, so as not to say the same thing twice running.
pub fn remark(ride: Ride, has_guests: Bool = false) -> Text {
  lines = lines_for(mood_after(ride), has_guests)
  lines[ride.tide % lines.size]
}

// She has different words for each of a year's three parties. `earlier` counts those before this
// one.
pub table party_remark(is_triumph: Bool, earlier: Int) -> Str {
  true  | 0 => "The party was a triumph! The vicar threw his hat in the river."
  true  | 1 => "A triumph of a party. Was carried twice round the lawn."
  true  | _ => "On time for my own party. A triumph! Ate cake in the wetsuit."
  false | 0 => "The party was a washout. They saved me a damp sausage roll."
  false | 1 => "A washout of a party. Everyone was very nice, which was worse."
  false | _ => "Missed my own party. A washout. The cat had the trifle."
}
