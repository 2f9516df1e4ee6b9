import test_tabs { BrowserTab, css, wait }
import ../paint/chamber { chamber_width, floor_center }
import ../player {
  demon_seen, draw, rough_bar, rough_hook, rough_ring, short_hook, stage, start_drawing, summon,
}
import ../rules/demon { Deformity, Feature, arrange }
import ../rules/hands { bar, star }
import ../rules/paper { Candidate }
import ../rules/stroke { Stroke }

with test_tabs

// These are in the chamber's units.
const top_of_head = Point(200.0, 218.0)  // This is between two of the horn's stripes.
const tip_of_proper_tail = Point(322.0, 452.0)
const tip_of_tail_by_the_ear = Point(59.0, 292.0)

// The chamber is dark and purple, and all the parts of this candidate are warm.
fn has_demon_at(tab: BrowserTab, place: Point) -> Bool {
  scale = tab.bounding_box(stage).width / chamber_width
  color = tab.color_at(stage, place.x * scale, place.y * scale)
  color.r > 140 and color.r > color.b + 40
}

fn hold_still(tab: BrowserTab) {
  tab.set_reduced_motion(true)
  wait(500ms)
}

fn parts_seen(tab: BrowserTab) -> List<Bool> {
  hold_still(tab)
  [top_of_head, tip_of_proper_tail, tip_of_tail_by_the_ear].map(place => has_demon_at(tab, place))
}

// `place` is measured from between the demon's feet, once it's standing still.
fn has_color_at(tab: BrowserTab, place: Point, rgb: [Int; 3]) -> Bool {
  pixel = floor_center.plus(place.times(1.08)).times(tab.bounding_box(stage).width / chamber_width)
  color = tab.color_at(stage, pixel.x, pixel.y)
  (color.r - rgb[0]).abs() + (color.g - rgb[1]).abs() + (color.b - rgb[2]).abs() < 30
}

// A place and a color that only this feature has, when it's the first in its zone.
table telltale(feature: Feature) -> (Point, [Int; 3]) {
  :horn      => (Point(0, -280), [245, 196, 81])
  :eye       => (Point(-9, -318), [255, 246, 207])
  :toadstool => (Point(0, -296), [229, 68, 58])
  :tail      => (Point(-131, -208), [166, 91, 58])
  :tentacle  => (Point(-102, -176), [69, 199, 176])
  :wing      => (Point(-102, -176), [123, 91, 166])
  :hole      => (Point(-36, -60), [14, 9, 20])
}

// Candidate 3's diagram is like the usual one, except that its bar floats in the ring.
table cause_of(feature: Feature) -> (Candidate, List<Stroke>) {
  :horn      => (1, [rough_ring, rough_bar, short_hook])
  :eye       => (3, [rough_ring, rough_bar, rough_hook])
  :toadstool => (1, [rough_ring, rough_bar, bar(400, 500, 400, 800)])
  :tail      => (1, [rough_ring, bar(100, 400, 700, 400), rough_hook])
  :tentacle  => (1, [rough_ring, bar(245, 500, 555, 500), rough_hook])
  :wing      => (1, [rough_ring, rough_bar, rough_hook, bar(850, 200, 850, 600)])
  :hole      => (1, [rough_ring, rough_bar])
}

// Looks for the red of a number's disc, above and below its digits.
fn is_numbered(tab: BrowserTab, deformity: Deformity) -> Bool {
  [-7.5, 7.5].all(down => has_color_at(tab, tag_place(deformity).plus(Point(0, down)), [
    185, 46, 32,
  ]))
}

test "a demon that's summoned correctly has its tail at the back, and no extra horn" {
  tab = start_drawing()
  draw(tab, [rough_ring, rough_bar, rough_hook])
  expect parts_seen(tab) == [false, false, false]
  summon(tab)
  expect demon_seen(tab) == "A demon with no deformities"
  expect parts_seen(tab) == [false, true, false]
}

test "two wrong relations give it a misplaced tail and an extra horn" {
  tab = start_drawing()
  draw(tab, [rough_ring, bar(100, 400, 700, 400), short_hook])
  summon(tab)
  expect demon_seen(tab) == "A demon with a misplaced tail, an extra horn"
  expect parts_seen(tab) == [true, false, true]
}

test "each kind of mistake grows its own deformity, and no other" {
  set_time_limit(3m)
  feature = each(Feature.all)
  (candidate, strokes) = cause_of(feature)
  tab = start_drawing(candidate: candidate)
  draw(tab, strokes)
  summon(tab)
  hold_still(tab)
  expect tab.texts(css(".note strong")) == [feature.title]
  expect demon_seen(tab) == "A demon with {feature.title.lower_ascii()}"
  expect Feature.all.filter(seen => has_color_at(tab, telltale(seen).0, telltale(seen).1))
    == [feature]
  expect is_numbered(tab, Deformity { feature, site: 0 })
  expect not is_numbered(tab, Deformity { feature, site: 1 })
}

test "twelve bars through one point give eighteen deformities, each with a number that shows" {
  set_time_limit(2m)
  tab = start_drawing(paper: :archdemon, candidate: 77)
  draw(tab, star)
  summon(tab)
  hold_still(tab)
  titles = tab.texts(css(".note strong"))
  expect demon_seen(tab) == "A demon with {titles.join(", ").lower_ascii()}"

  listed = titles.filter_map(title => Feature.all.first_where(feature => feature.title == title))
  expect arrange(listed + [Feature.horn, Feature.wing, Feature.hole])
      .map(deformity => is_numbered(tab, deformity))
    == List.filled(18, true) + [false, false, false]
}
