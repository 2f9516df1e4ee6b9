import test_tabs { BrowserTab, css, wait }
import ../player { draw, rough_bar, rough_hook, rough_ring, start_drawing, summon }
import ../rules/hands { bar, through }

with test_tabs

const stage = css("#stage")

// These are in the chamber's units.
const top_of_head = Point(200.0, 218.0)  // This is between two of the horn's stripes.
const tip_of_proper_tail = Point(322.0, 452.0)
const tip_of_tail_by_the_ear = Point(59.0, 292.0)

// The chamber is dark and purple, and all the parts of this candidate are warm.
fn has_demon_at(tab: BrowserTab, place: Point) -> Bool {
  scale = tab.bounding_box(stage).width / chamber_width
  color = tab.color_at(stage, place.x * scale, place.y * scale)
  color.r > 140 and color.r > color.b + 40
}

fn parts_seen(tab: BrowserTab) -> List<Bool> {
  tab.set_reduced_motion(true)
  wait(500ms)
  [top_of_head, tip_of_proper_tail, tip_of_tail_by_the_ear].map(place => has_demon_at(tab, place))
}

test "a demon that's summoned correctly has its tail at the back, and no extra horn" {
  tab = start_drawing()
  draw(tab, [rough_ring, rough_bar, rough_hook])
  expect parts_seen(tab) == [false, false, false]
  summon(tab)
  expect tab.name_of(stage) == "A demon with no deformities"
  expect parts_seen(tab) == [false, true, false]
}

test "two wrong relations give it a misplaced tail and an extra horn" {
  tab = start_drawing()
  short_hook = through([(400, 720), (400, 900), (350, 950), (300, 890)])
  draw(tab, [rough_ring, bar(100, 400, 700, 400), short_hook])
  summon(tab)
  expect tab.name_of(stage) == "A demon with a misplaced tail, an extra horn"
  expect parts_seen(tab) == [true, false, true]
}
