// The names of the bends on the map, each of which opens a peek at its depth.
import browser
import icons { Icon }
import widgets/floating { Placement }
import widgets/menus { Popover }
import ./drawing/course { map_height, map_width }
import ./drawing/section { Section }
import ./drawing/sheet
import ./playback
import ./rules/floods
import ./rules/rides { least_wave }
import ./rules/river { Bend, distance_text }

fn section_of(bend: Bend) -> Section {
  time = playback.tide_time
  Section {
    pool: river.pool_depth(time, bend),
    cover: river.cover(time, bend),
    is_in_flood: floods.rise_at(time) > 0,
  }
}

fn sand_report(bend: Bend) -> Text {
  cover = river.cover(playback.tide_time, bend)
  bank = "The sandbank at {distance_text(river.sandbank_at(playback.tide_time, bend).crest)}"
  if cover > 0 { return "{bank} is {cover} cm under, so it won't stop her." }
  if cover == 0 { return "{bank} is just awash, so it won't stop her." }
  "{bank} stands {-cover} cm bare. She needs a wave of {least_wave - cover} cm to cross it."
}

pub view BendName(bend: Bend) {
  // The bends swing north and south by turns, and each name goes on the outside.
  is_northern = Int(bend) % 2 == 0
  middle = F64(bend.middle()) + 0.5
  clearance = course.half_width(middle) + 22.0
  spot = course.at(middle).moved(0.0, if is_northern { -clearance - 4.0 } else { clearance })

  <div
    class="bend"
    style.left="{100.0 * spot.x / map_width}%"
    style.top="{100.0 * spot.y / map_height}%"
  >
    <Popover
      popup_label="The depth of {bend.title}"
      popup_class="peek"
      placement={Placement { side: if is_northern { :top } else { :bottom }, align: :center }}
    >
      view label() { <Icon name={icons.search}/> {bend.title} }
      <Peek bend={bend}/>
    </Popover>
  </div>
}

view Peek(bend: Bend) {
  <canvas
    id="section"
    aria-hidden="true"
    on.mount={
      await sheet.keep_painted(
        element,
        () => section_of(bend),
        (pen, slice, _, _) => slice.draw(pen),
      )
    }
  ></canvas>
  <p id="depth">
    "{bend.title} is {section_of(bend).pool_text()} deep at low water. {sand_report(bend)}"
  </p>
}
