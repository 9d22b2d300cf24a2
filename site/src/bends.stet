// The names of the bends on the map, each of which opens a peek at its depth.
import browser
import icons { Icon }
import widgets/floating { Placement }
import widgets/menus { Popover }
import ./book
import ./drawing/course { map_height, map_width }
import ./drawing/section { Section }
import ./drawing/sheet
import ./playback
import ./rules/calendar { clock_text, date_text }
import ./rules/floods
import ./rules/peeks { Peek }
import ./rules/river { Bend }

fn section_of(peek: Peek) -> Section {
  Section {
    pool: river.pool_depth(peek.time(), peek.bend),
    cover: peek.cover(),
    is_in_flood: floods.rise_at(peek.time()) > 0,
  }
}

pub view BendName(bend: Bend) {
  claim never uses book.plant_flag

  // The bends swing north and south by turns, and each name goes on the outside.
  is_northern = Int(bend) % 2 == 0
  middle = F64(bend.middle()) + 0.5
  clearance = course.half_width(middle) + 22.0
  spot = course.at(middle).moved(0.0, if is_northern { -clearance - 4.0 } else { clearance })

  <div
    class="bend"
    style.left="{100.0 * spot.x / map_width}%"
    style.top="{100.0 * spot.y / map_height}%"
  >
    <Popover
      popup_label="The depth of {bend.title}"
      popup_class="peek"
      placement={Placement { side: if is_northern { :top } else { :bottom }, align: :center }}
    >
      view label() { <Icon name={icons.search}/> {bend.title} }
      <Depths bend={bend}/>
    </Popover>
  </div>
}

view Depths(bend: Bend) {
  live peek = peeks.at(book.page, bend)
  live which = if playback.next_tide is none { "last" } else { "next" }

  <p id="peeked">"At the {@which} bore: {date_text(@peek.time())}, {clock_text(@peek.time())}"</p>
  <canvas
    id="section"
    aria-hidden="true"
    on.mount={
      await sheet.keep_painted(
        element,
        () => section_of(@peek),
        (pen, slice, _, _) => slice.draw(pen),
      )
    }
  ></canvas>
  <p id="depth">
    "{bend.title} is {section_of(@peek).pool_text()} deep at low water. {@peek.advice()}"
  </p>
}
