import math { pi }
import test_tabs { TestColor, BrowserTab, css, open_blank_tab, wait }
import ./drawing/course { map_width }
import ./drawing/felt
import ./drawing/point { Point }
import ./lettering/handwriting
import ./rules/calendar { Month, clock_text, date_name, date_text, month_of }
import ./rules/tides { Tide }

pub const frame = 250ms
pub const no_flag = "Where will she sink? Click the river to plant a flag, or slide one."
pub const no_score = "Click a bend's name to peek at its depth."

// The page starts paused for someone who has asked for less motion.
pub fn open_paused() -> BrowserTab {
  tab = open_blank_tab()
  tab.set_reduced_motion(true)
  tab.resize(1280, 800)
  tab.set_frame_rate(4)
  tab.visit("/")
  wait(frame)
  tab
}

pub fn open_phone() -> BrowserTab {
  tab = open_paused()
  tab.resize(390, 800)
  wait(frame)
  tab
}

pub fn open_touch_screen(width: Int, height: Int) -> BrowserTab {
  tab = open_blank_tab()
  tab.add_touch_screen()
  tab.set_reduced_motion(true)
  tab.resize(width, height)
  tab.set_frame_rate(4)
  tab.visit("/")
  wait(frame)
  tab
}

// The device stops asking for less motion, so the page has to pause for a reason of its own.
pub fn reload(tab: BrowserTab) {
  tab.set_reduced_motion(false)
  tab.reload()
  wait(frame)
}

pub fn play_for(tab: BrowserTab, pace: Str, time: Duration) {
  tab.click(pace)
  wait(time)
  tab.click("Pause")
  wait(frame)
}

// Leaves her waiting on the slipway, that many tides later.
pub fn skip_tides(tab: BrowserTab, count: Int) {
  for _ in 0..count { tab.press("n") }
  wait(frame)
}

pub fn text_of(tab: BrowserTab, selector: Str) -> Text { tab.texts(css(selector)).join(" | ") }

pub fn is_paused_at_a_stroll(tab: BrowserTab) -> Bool {
  tab.is_visible("Play") and text_of(tab, "[aria-pressed=true]") == "Stroll"
}

pub fn strokes(tab: BrowserTab) -> Int? {
  (try tab.attribute(css("#fringe"), "aria-valuemax")).to_int()
}

// Where a point of the map is, in pixels from its corner.
fn on_screen(tab: BrowserTab, spot: Point) -> Point {
  zoom = tab.bounding_box(css(".map")).width / map_width
  Point(spot.x * zoom, spot.y * zoom)
}

// Whether a spot on the map shows, with room for her or the moon on each side.
pub fn is_in_view(tab: BrowserTab, spot: Point) -> Bool {
  (map, window) = (tab.bounding_box(css(".map")), tab.bounding_box(css(".map-window")))
  25.0 <= map.x + spot.x * map.width / map_width - window.x <= window.width - 25.0
}

pub fn map_color(tab: BrowserTab, layer: Str, spot: Point) -> TestColor {
  pixel = on_screen(tab, spot)
  tab.color_at(css(layer), pixel.x, pixel.y)
}

pub fn hex(color: TestColor) -> Text { "#{color.r.hex(2)}{color.g.hex(2)}{color.b.hex(2)}" }

// Whether a layer of the map has this very color at a spot, or just beside it.
pub fn shows(tab: BrowserTab, layer: Str, color: Str, spot: Point) -> Bool {
  [(0.0, 0.0), (-2.0, 0.0), (2.0, 0.0), (0.0, -2.0), (0.0, 2.0)].any(((right, down)) => {
    hex(map_color(tab, layer, spot.moved(right, down))) == color
  })
}

pub fn has_flagpole(tab: BrowserTab, step: F64) -> Bool {
  shows(tab, "#markers", felt.brown, course.at(step).moved(0.0, -15.0))
}

const skin = "#ffd2ad"

// Where her face and her board are in each pose, from the spot that she's on.
pub table Pose   | face: Point       | board: Point {
  riding         | Point(5.0, -45.0) | Point(0.0, 0.0)
  up_to_her_neck | Point(0.0, -15.0) | Point(-30.0, -6.0)
  sitting        | Point(1.0, -28.0) | Point(-19.0, -25.0)
  cheering       | Point(0.0, -49.0) | Point(-24.0, -25.0)
  leaping        | Point(0.0, -59.0) | Point(-24.0, -25.0)
}

pub fn poses_at(tab: BrowserTab, her: Point) -> List<Pose> {
  Pose.all.filter(pose => {
    shows(tab, "#action", skin, her.moved(pose.face.x, pose.face.y))
      and shows(tab, "#action", felt.yellow, her.moved(pose.board.x, pose.board.y))
  })
}

pub fn is_sunk_at(tab: BrowserTab, step: Int) -> Bool {
  poses_at(tab, course.at(F64(step))) == [:up_to_her_neck]
}

// Where some words are written on a canvas: the middle of their line, and their size and slope.
// They're dark on a light ground, or else white on a dark one.
pub data Line { middle: Point, size: F64, tilt: F64 = 0.0, is_white: Bool = false }

// The line of some words that begin at `start`.
pub fn line_from(start: Point, words: Str, size: F64) -> Line {
  Line { middle: start.moved(handwriting.width_of(words) * size / 2.0, 0.0), size }
}

// Whether there's ink wherever her pen would have gone. `width` is how wide the canvas's
// drawing is, in the units of `line`.
pub fn has_words(
  tab: BrowserTab,
  canvas: Str,
  line: Line,
  words: Str,
  width: F64 = map_width,
) -> Bool {
  zoom = tab.bounding_box(css(canvas)).width.round() / width
  handwriting.pen_marks(words).all(mark => {
    spot = line.middle
      .ahead(line.tilt, mark.x * line.size)
      .ahead(line.tilt + pi / 2.0, mark.y * line.size)
    color = tab.color_at(css(canvas), spot.x * zoom, spot.y * zoom)
    color.a > 128 and (color.g >= 170) == line.is_white
  })
}

// Reads words while the calendar is paused. A 3 fits inside an 8, so this gives the fullest of the
// choices that fit.
pub fn read_canvas(
  tab: BrowserTab,
  canvas: Str,
  line: Line,
  choices: [Text],
  width: F64 = map_width,
) -> Text? {
  // In the usual window her pen is too fine to tell a 3 from a 9.
  tab.resize(1920, 1200, pixel_ratio: 2.0)
  wait(frame)
  fitting = choices.filter(words => has_words(tab, canvas, line, words, width: width))
  tab.resize(1280, 800)
  wait(frame)
  fitting.max_by(words => handwriting.pen_marks(words).size)
}

pub const lawn = Point(1084.0, 366.0)

// Whether the flags, which are drawn over everything else, leave a box of the map alone.
pub fn is_unflagged(tab: BrowserTab, middle: Point, half_width: Int, half_height: Int) -> Bool {
  for right in -half_width..=half_width by 6 {
    for down in -half_height..=half_height by 6 {
      if map_color(tab, "#markers", middle.moved(F64(right), F64(down))).a > 0 { return false }
    }
  }

  true
}

// Her head, the bubble and the label of a flag at 20.0 km are each whole. `leap` is how far she is
// off the ground.
pub fn expect_clear_homecoming(tab: BrowserTab, her: Point, leap: F64) {
  (head, bubble) = (her.moved(0.0, -50.0 - leap), her.moved(-14.0, -122.0))
  label = course.at(200.0).moved(-76.0, -47.0)
  expect shows(tab, "#action", skin, head)
    and shows(tab, "#action", felt.orange, head.moved(0.0, -7.0))
  expect is_unflagged(tab, head, 24, 12) and is_unflagged(tab, bubble, 48, 24)

  cry = Line { middle: bubble.moved(0.3, 6.0), size: 19.0, tilt: -0.05 }
  expect read_canvas(tab, "#action", cry, ["HOME!"]) == "HOME!"
  words = Line { middle: label.moved(0.0, 5.0), size: 13.5, is_white: true }
  expect read_canvas(tab, "#markers", words, ["this ride"]) == "this ride"
}

pub fn centimetres_up_to(most: Size) -> List<Text> { List.filled_by(most + 1, n => "{n} cm") }

pub fn point_at_map(tab: BrowserTab, spot: Point) {
  pixel = on_screen(tab, spot)
  tab.point_at(css(".map"), pixel.x, pixel.y)
  wait(frame)
}

pub fn click_map(tab: BrowserTab, spot: Point) {
  point_at_map(tab, spot)
  tab.pointer_down()
  tab.pointer_up()
  wait(frame)
}

// Takes a page that has just been opened to her wait for a tide of year 1.
pub fn hurry_to(tab: BrowserTab, tide: Tide) {
  var to_go = Int(tide)

  // The gallop is broken by the ride home on tide 118.
  if tide > 118 {
    play_for(tab, "Gallop", 8500ms)
    tab.click("Next tide")
    to_go -= 119
  }

  if to_go >= 7 { play_for(tab, "Gallop", 500ms * (to_go / 7)) }
  skip_tides(tab, to_go % 7)
  time = tides.time_of(tide)
  expect text_of(tab, ".slip h2") == "Next bore: {date_text(time)}, {clock_text(time)}"
}

pub fn hurry_to_july(tab: BrowserTab) {
  hurry_to(tab, 364)
  expect text_of(tab, "#date") == "8 July"
}

// Opens a diary of year 1 at a beat of a tide's outing. `rest` is the JSON for its other fields.
pub fn reopen_at(tab: BrowserTab, tide: Tide, beat: Int, rest: Str = `"flags":[]`) {
  tab.store(:local, "diary", "\{\"year\":1,\"played\":{tide * 36_000 + beat},{rest}}")
  reload(tab)
}

// The square of a date such as "17 March" in the open almanac, which is turned to that month.
pub fn turn_to(tab: BrowserTab, name: Str) -> Text {
  date = List.filled_by(365, date => date_name(date)).find(name) else panic("there's no {name}")
  heading = text_of(tab, ".months h2")
  shown =
    Month.all.find_where(month => heading.starts_with(month.title)) else panic("it isn't open")
  months = Int(month_of(date)) - shown
  for _ in 0..months.abs() {
    tab.click(if months > 0 { "Next month" } else { "Previous month" })
  }

  "#date-{date}"
}

// Presses a date in the open almanac, and gives what it says to that.
pub fn press_date(tab: BrowserTab, name: Str) -> Text {
  tab.click(css(turn_to(tab, name)))
  text_of(tab, "#notice")
}

pub fn book_parties(tab: BrowserTab, names: [Str]) {
  tab.click("Plan a party")
  for name in names {
    expect press_date(tab, name) == "The village is invited for {name}!"
  }

  tab.click("Close")
}

pub fn parties_booked(tab: BrowserTab) -> Text {
  tab.click("Plan a party")
  names = text_of(tab, ".booked strong")
  tab.click("Close")
  names
}

// The balloon that floats this far along the margin.
pub fn balloon_at(tab: BrowserTab, x: F64) -> Text {
  (neck, middle) = (tab.color_at(css("#fringe"), x, 15.0), tab.color_at(css("#fringe"), x, 8.0))
  if hex(neck) == felt.red and hex(middle) == felt.red { return "whole" }
  if hex(neck) == felt.red and middle.a < 128 { return "burst" }
  expect neck.a == 0 and middle.a < 128
  "none"
}

pub fn newest_entry(tab: BrowserTab) -> Text { text_of(tab, "article:first-of-type h3") }

pub fn news(tab: BrowserTab) -> Text { text_of(tab, "#parties p") }

// The guests are told by their coats, and their mood by whether a head is bowed or an arm raised.
pub fn guests(tab: BrowserTab) -> Text {
  coats = [(1066, 388), (1087, 395), (1109, 385), (1131, 393), (1153, 386), (1175, 391)]
  pennant = (1161, 295)
  if not has_ink(tab, pennant) and not coats.any(coat => has_ink(tab, coat)) { return "none" }
  expect has_ink(tab, pennant) and coats.all(coat => has_ink(tab, coat))
  if not has_ink(tab, (1066, 370)) { return "drooping" }
  if has_ink(tab, (1185, 374)) or has_ink(tab, (1186, 374)) { "cheering" } else { "waiting" }
}

fn has_ink(tab: BrowserTab, spot: (Int, Int)) -> Bool {
  map_color(tab, "#action", Point(F64(spot.0), F64(spot.1))).a > 200
}
