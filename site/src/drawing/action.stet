// Everything on the map that moves.
import ../rules/calendar { Time }
import ../rules/moon
import ../rules/outing { Beat, Scene }
import ../rules/parties { Guests }
import ../rules/remarks
import ../rules/rides { Bore, Ride }
import ../rules/river { home }
import ../rules/tides
import ../rules/weather
import ./bubble { Bubble }
import ./course { sea_steps }
import ./cows
import ./felt { Pen, faintly, placed, wobble }
import ./lane
import ./party
import ./point { Point }
import ./sky
import ./surfer
import ./water
import ./wave

const lawn = Point(1084.0, 366.0)
const top_of_the_sky = Point(course.map_width / 2.0, 54.0)
const beside_the_moon = top_of_the_sky.moved(50.0, 9.0)

// This long after a ride ends, she's up to her neck, on the sand or on her lawn.
const beats_to_settle = 1_200

// `seconds` is real time, for fidgets that shouldn't speed up with the calendar. In a blur the
// tides go by too fast to follow, so each is shown only as its ride ended.
pub data Frame { ride: Ride, beat: Beat, now: Time, seconds: F64, is_blur: Bool, guests: Guests? }

pub fn draw(pen: Pen, frame: Frame) {
  // Every frame has its own moment's moon, and its own ride's wind and outcry.
  claim before sky.draw_moon(_, _, _, phase) { identical(phase, moon.phase(frame.now)) }
  claim before sky.draw_wind(_, wind, _) { wind == rides.bore_of(frame.ride.tide).wind }
  claim before Bubble.draw(_, _, words) {
    words == remarks.outcry(frame.ride.ending) and frame.beat >= outing.finish(frame.ride)
  }

  // At any pace, she's only drawn surfing until the ride is over, and only ends it as it did end.
  spec is_over = frame.is_blur or frame.beat >= outing.finish(frame.ride)
  spec ending = frame.ride.ending
  claim before surfer.riding(_, _) { not is_over }
  claim before surfer.sinking(_, _, _) { is_over and ending is :faded | :blown_flat | :flooded_out }
  claim before surfer.stranded(_, _) { is_over and ending == :aground }
  claim before surfer.cheering(_, _) { is_over and ending == :home }

  // A blur always shows the ending, and names it in place of the outcry.
  claim if frame.is_blur {
    surfer.sinking called or surfer.stranded called or surfer.cheering called
  }

  claim if frame.is_blur {
    felt.write(words: ending.label) called and Bubble.draw never called
  }

  // The label gives the wave's height at the step that she has reached.
  claim before draw_tag(_, _, height) {
    spec step = (frame.beat - outing.launch).floor_div(outing.beats_a_step)
    0 <= step < frame.ride.distance and height == rides.bore_of(frame.ride.tide).height_at(step)
  }

  // The party is drawn just when there is one, and in its own mood.
  claim before party.draw(_, guests, _) { frame.guests == guests }
  claim if frame.guests is not none { party.draw called }

  beat = if frame.is_blur { outing.finish(frame.ride) + beats_to_settle } else { frame.beat }
  scene = outing.scene_at(frame.ride, beat)
  her = whereabouts(frame.ride, scene)

  bore = rides.bore_of(frame.ride.tide)
  cows.draw(pen, if scene.stage == :trudging { her } else { none }, frame.seconds)
  if bore.flood > 0 { draw_driftwood(pen, frame.seconds) }
  draw_sky(pen, frame, bore)
  draw_bore(pen, frame.ride, outing.wave_position(beat), frame.seconds)
  sky.draw_wind(pen, bore.wind, frame.seconds)
  if scene.stage == :celebrating { draw_confetti(pen, frame.seconds) }
  if frame.guests is some(guests) { party.draw(pen, guests, frame.seconds) }
  draw_surfer(pen, frame.ride, scene, her, frame.seconds)
  if frame.is_blur {
    felt.write(pen, frame.ride.ending.label, beside_the_moon, 26.0, align: :left)
  }

  if bubble_of(frame) is some(speech) { speech.draw(pen, remarks.outcry(frame.ride.ending)) }
  if scene.stage == :riding {
    step = (beat - outing.launch) / outing.beats_a_step
    draw_tag(pen, her.moved(0.0, 26.0), bore.height_at(step))
  }
}

// Where her outcry is, if the frame has one.
pub fn bubble_of(frame: Frame) -> Bubble? {
  scene = outing.scene_at(frame.ride, frame.beat)
  if frame.is_blur or scene.stage is not :sinking | :celebrating { return none }

  // She's far taller leaping on her lawn than she is in the river.
  her = whereabouts(frame.ride, scene)
  speaker = if scene.stage == :celebrating { her.moved(0.0, -30.0) } else { her }
  Bubble(speaker, remarks.outcry(frame.ride.ending))
}

fn draw_tag(pen: Pen, spot: Point, height: Int) {
  felt.line(pen, spot.moved(-19.0, 0.0), spot.moved(19.0, 0.0), felt.white, 18.0)
  felt.write(pen, "{height} cm", spot.moved(0.0, 5.0), 14.0, color: felt.navy)
}

// An outing has its bore's weather from start to finish. Days and nights would flash in a blur, so
// the moon has the sky to itself then.
fn draw_sky(pen: Pen, frame: Frame, bore: Bore) {
  if frame.is_blur {
    sky.draw_moon(pen, top_of_the_sky, 36.0, moon.phase(frame.now))
  } else {
    sky.draw_day_and_night(pen, frame.now)
    sky.draw_clouds(pen, weather.sky_at(bore.time), frame.seconds)
  }
}

fn draw_driftwood(pen: Pen, seconds: F64) {
  for i in 0..12 {
    step = (F64(i) * 22.0 - seconds * 7.0).floor_mod(264.0) - F64(sea_steps)
    placed(
      pen,
      course.at(step, 0.5 * wobble(i)),
      tilt: course.heading_at(step) + 0.5 * wobble(i + 12),
      () => {
        felt.sketch(pen, "M-13 0 H13 M2 0 l7 -6", color: "#5b3a1e", width: 4.5)
      },
    )
  }
}

// Where to look. In a blur she jumps about too fast to follow, so that's the moon over the valley.
pub fn focus_of(frame: Frame) -> Point {
  if frame.is_blur { return top_of_the_sky }
  whereabouts(frame.ride, outing.scene_at(frame.ride, frame.beat))
}

pub fn whereabouts(ride: Ride, scene: Scene) -> Point {
  match scene.stage {
    :cycling => lane.to_slipway(scene.progress)
    :waiting => lane.slipway
    :riding => course.at(F64(ride.distance) * scene.progress)
    :sinking if ride.ending == :aground => {
      bank = river.sandbank_at(tides.time_of(ride.tide), river.bend_at(ride.distance))
      on_the_sand = course.at(F64(ride.distance + 1), water.across_for(bank))
      course.at(F64(ride.distance)).toward(on_the_sand, min(scene.progress * 12.0, 1.0))
    }
    :sinking => course.at(F64(ride.distance))
    :trudging => lane.to_door(F64(ride.distance), scene.progress)
    :celebrating => course.at(F64(home)).toward(lawn, min(scene.progress * 12.0, 1.0))
    :resting => lane.door
  }
}

fn draw_bore(pen: Pen, ride: Ride, position: F64, seconds: F64) {
  // It's drawn slower while it's far out, so that it can be seen coming.
  front = if position < 0.0 { position / 2.5 } else { position }
  if front <= F64(-sea_steps) { return }

  overrun = front - F64(ride.distance)
  faintly(pen, 1.0 - overrun / 130.0, () => wave.draw_tide(pen, min(front, F64(ride.distance))))
  if overrun < 14.0 {
    faintly(
      pen,
      1.0 - overrun / 14.0,
      () => wave.draw_crest(pen, rides.bore_of(ride.tide), front, seconds),
    )
  }
}

fn draw_surfer(pen: Pen, ride: Ride, scene: Scene, spot: Point, seconds: F64) {
  sway = (seconds * 8.0).sin()
  facing = if scene.stage is :cycling | :waiting { -1.0 } else { 1.0 }
  heading = course.heading_at(F64(ride.distance) * scene.progress)
  tilt = if scene.stage == :riding { 0.25 * heading + 0.04 * sway } else { 0.0 }
  placed(pen, spot, size: 1.25, facing: facing, tilt: tilt, () => {
    match scene.stage {
      :cycling => surfer.cycling(pen, sway)
      :waiting => surfer.waiting(pen, sway)
      :riding => surfer.riding(pen, sway)
      :sinking if ride.ending == :aground => surfer.stranded(pen, sway)
      :sinking => surfer.sinking(pen, scene.progress, sway)
      :trudging => surfer.trudging(pen, sway)
      :celebrating => surfer.cheering(pen, sway)
      :resting => felt.write(pen, "z Z z", Point(-8.0, -58.0), 14.0)
    }
  })
}

fn draw_confetti(pen: Pen, seconds: F64) {
  colors = [felt.red, felt.yellow, felt.purple, felt.green, felt.orange]
  for i in 0..60 {
    age = (seconds * 0.6 + wobble(i)).floor_mod(1.0)
    speck = lawn.moved(
      130.0 * wobble(i + 100) * age,
      -40.0 - (330.0 + 110.0 * wobble(i + 200)) * age + 330.0 * age * age,
    )
    felt.line(pen, speck, speck.ahead(F64(i) + seconds * 5.0, 6.0), colors[i % colors.size], 4.0)
  }
}
