// What page tests do as a player, and how they look at the slate.
import test_tabs { BrowserTab, TestColor, becomes_true, css, open_blank_tab }
import ./rules/geometry { Point, path_of }
import ./rules/hands { bar, octagon, through }
import ./rules/paper { Candidate, Paper }
import ./rules/stroke { Stroke }

pub const slate = css("#slate")

// The usual diagram has a large ring, a bar right across it, and a hook that crosses it.
pub fn open_exam(paper: Paper = :imp, candidate: Candidate = 1) -> BrowserTab {
  tab = open_blank_tab()
  tab.set_frame_rate(4)
  tab.visit("/?paper={paper.name}&candidate={candidate}")
  tab
}

// Turns slate units into pixels.
pub fn scale_of(tab: BrowserTab) -> F64 { tab.bounding_box(slate).width / 1000.0 }

pub fn color_on_slate(tab: BrowserTab, x: F64, y: F64) -> TestColor {
  scale = scale_of(tab)
  tab.color_at(slate, x * scale, y * scale)
}

pub fn has_chalk(tab: BrowserTab, x: F64, y: F64) -> Bool { color_on_slate(tab, x, y).a > 0 }

// A rough copy of that diagram, which is smaller than the original and off to one side.
pub const rough_ring = octagon(400, 400, 200)
pub const rough_bar = bar(205, 400, 605, 405)
pub const rough_hook = through([(400, 500), (400, 800), (350, 850), (300, 790)])

pub fn start_drawing(paper: Paper = :imp, candidate: Candidate = 1) -> BrowserTab {
  tab = open_exam(paper: paper, candidate: candidate)
  tab.click("Show the diagram")
  tab.click("I have it")
  tab
}

pub fn draw(tab: BrowserTab, strokes: [Stroke]) {
  scale = scale_of(tab)
  for stroke in strokes {
    drag_through(tab, path_of(stroke).map(point => point.times(scale)))
  }
}

pub fn drag_through(tab: BrowserTab, pixels: [Point]) {
  for i, pixel in pixels {
    tab.point_at(slate, pixel.x, pixel.y)
    if i == 0 { tab.pointer_down() }
  }

  tab.pointer_up()
}

pub fn summon(tab: BrowserTab) {
  tab.click("Summon")
  expect becomes_true(5s, () => tab.is_visible("Try again"))
}
