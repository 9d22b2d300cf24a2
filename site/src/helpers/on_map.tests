// Looking at the map, and pointing at it. Where things are drawn is written out here, and not taken
// from the code that draws them, so that a slip there shows.
import test_tabs { BrowserTab, TestColor, css, wait }
import ../drawing/course { map_width }
import ../drawing/felt
import ../drawing/point { Point }
import ./ink { Line, hex, read_canvas }
import ./tabs { frame }

// Where a point of the map is, in pixels from its corner.
fn on_screen(tab: BrowserTab, spot: Point) -> Point {
  zoom = tab.bounding_box(css(".map")).width / map_width
  Point(spot.x * zoom, spot.y * zoom)
}

// Whether a spot on the map shows, with room for her or the moon on each side.
pub fn is_in_view(tab: BrowserTab, spot: Point) -> Bool {
  (map, window) = (tab.bounding_box(css(".map")), tab.bounding_box(css(".map-window")))
  25.0 <= map.x + spot.x * map.width / map_width - window.x <= window.width - 25.0
}

pub fn map_color(tab: BrowserTab, layer: Str, spot: Point) -> TestColor {
  pixel = on_screen(tab, spot)
  tab.color_at(css(layer), pixel.x, pixel.y)
}

// Whether a layer of the map has this very color at a spot, or just beside it.
pub fn shows(tab: BrowserTab, layer: Str, color: Str, spot: Point) -> Bool {
  [(0.0, 0.0), (-2.0, 0.0), (2.0, 0.0), (0.0, -2.0), (0.0, 2.0)].any(((right, down)) => {
    hex(map_color(tab, layer, spot.moved(right, down))) == color
  })
}

pub fn point_at_map(tab: BrowserTab, spot: Point) {
  pixel = on_screen(tab, spot)
  tab.point_at(css(".map"), pixel.x, pixel.y)
  wait(frame)
}

pub fn click_map(tab: BrowserTab, spot: Point) {
  point_at_map(tab, spot)
  tab.pointer_down()
  tab.pointer_up()
  wait(frame)
}

pub const lawn = Point(1084.0, 366.0)

const skin = "#ffd2ad"

// Where her face and her board are in each pose, from the spot that she's on.
pub table Pose   | face: Point       | board: Point {
  riding         | Point(5.0, -45.0) | Point(0.0, 0.0)
  up_to_her_neck | Point(0.0, -15.0) | Point(-30.0, -6.0)
  sitting        | Point(1.0, -28.0) | Point(-19.0, -25.0)
  cheering       | Point(0.0, -49.0) | Point(-24.0, -25.0)
  leaping        | Point(0.0, -59.0) | Point(-24.0, -25.0)
}

pub fn poses_at(tab: BrowserTab, her: Point) -> List<Pose> {
  Pose.all.filter(pose => {
    shows(tab, "#action", skin, her.moved(pose.face.x, pose.face.y))
      and shows(tab, "#action", felt.yellow, her.moved(pose.board.x, pose.board.y))
  })
}

pub fn is_sunk_at(tab: BrowserTab, step: Int) -> Bool {
  poses_at(tab, course.at(F64(step))) == [:up_to_her_neck]
}

pub fn has_flagpole(tab: BrowserTab, step: F64) -> Bool {
  shows(tab, "#markers", felt.brown, course.at(step).moved(0.0, -15.0))
}

// The middle of the cloth of a flag at this step, when nothing is in its way.
pub fn cloth_at(step: F64) -> Point { course.at(step).moved(36.0, -47.0) }

// What's written on the flag whose cloth has this middle, if every stroke of it shows.
pub fn label_at(tab: BrowserTab, cloth: Point) -> Text? {
  line = Line { middle: cloth.moved(0.0, 5.0), size: 13.5, is_white: true }
  read_canvas(tab, "#markers", line, ["this ride", "next bore"])
}

// The middle of her speech bubble. It's higher when she's cheering.
pub fn bubble_over(her: Point, is_cheering: Bool = false) -> Point {
  her.moved(-14.0, if is_cheering { -122.0 } else { -92.0 })
}

const outcries: List<Text> = [
  "It's fizzled out!", "Oof. Sand!", "Blown flat!", "Too much flood!", "HOME!",
]

// What's written in the bubble that has this middle, if every stroke of it shows.
pub fn outcry_at(tab: BrowserTab, bubble: Point) -> Text? {
  line = Line { middle: bubble.moved(0.3, 6.0), size: 19.0, tilt: -0.05 }
  read_canvas(tab, "#action", line, outcries)
}

// Whether the flags, which are drawn over everything else, leave a box of the map alone.
pub fn is_unflagged(tab: BrowserTab, middle: Point, half_width: Int, half_height: Int) -> Bool {
  for right in -half_width..=half_width by 6 {
    for down in -half_height..=half_height by 6 {
      if map_color(tab, "#markers", middle.moved(F64(right), F64(down))).a > 0 { return false }
    }
  }

  true
}

// Her head, the bubble and the label of a flag at 20.0 km are each whole. `leap` is how far she is
// off the ground.
pub fn expect_clear_homecoming(tab: BrowserTab, her: Point, leap: F64) {
  (head, bubble) = (her.moved(0.0, -50.0 - leap), bubble_over(her, is_cheering: true))
  expect shows(tab, "#action", skin, head)
    and shows(tab, "#action", felt.orange, head.moved(0.0, -7.0))
  expect is_unflagged(tab, head, 24, 12) and is_unflagged(tab, bubble, 48, 24)
  expect outcry_at(tab, bubble) == "HOME!"
  expect label_at(tab, course.at(200.0).moved(-76.0, -47.0)) == "this ride"
}

// The guests are told by their coats, and their mood by whether a head is bowed or an arm raised.
pub fn guests(tab: BrowserTab) -> Text {
  coats = [(1066, 388), (1087, 395), (1109, 385), (1131, 393), (1153, 386), (1175, 391)]
  pennant = (1161, 295)
  if not has_ink(tab, pennant) and not coats.any(coat => has_ink(tab, coat)) { return "none" }
  expect has_ink(tab, pennant) and coats.all(coat => has_ink(tab, coat))
  if not has_ink(tab, (1066, 370)) { return "drooping" }
  if has_ink(tab, (1185, 374)) or has_ink(tab, (1186, 374)) { "cheering" } else { "waiting" }
}

fn has_ink(tab: BrowserTab, spot: (Int, Int)) -> Bool {
  map_color(tab, "#action", Point(F64(spot.0), F64(spot.1))).a > 200
}
