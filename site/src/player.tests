// What page tests do as a player, and how they look at the slate.
import json
import test_tabs { BrowserTab, TestColor, becomes_true, css, open_blank_tab }
import ./rules/geometry { Point, path_of }
import ./rules/hands { bar, octagon, through }
import ./rules/paper { Candidate, Paper }
import ./rules/sitting { Sitting }
import ./rules/stroke { Stroke }
import ./rules/transcript { copy_of, transcript_of }

pub const slate = css("#slate")
pub const stage = css("#stage")

// The usual diagram has a large ring, a bar right across it, and a hook that crosses it.
pub fn open_exam(paper: Paper = :imp, candidate: Candidate = 1) -> BrowserTab {
  open_page("/?paper={paper.name}&candidate={candidate}")
}

// Turns slate units into pixels.
pub fn scale_of(tab: BrowserTab) -> F64 { tab.bounding_box(slate).width / 1000.0 }

pub fn color_on_slate(tab: BrowserTab, x: F64, y: F64) -> TestColor {
  scale = scale_of(tab)
  tab.color_at(slate, x * scale, y * scale)
}

pub fn has_chalk(tab: BrowserTab, x: F64, y: F64) -> Bool { color_on_slate(tab, x, y).a > 0 }

// This place is on the usual diagram's ring, and is bare in the lesson and in a rough copy.
pub fn shows_diagram(tab: BrowserTab) -> Bool { has_chalk(tab, 880, 480) }

pub fn has_red_chalk(tab: BrowserTab, places: [Point]) -> Bool {
  places.any(place => {
    color = color_on_slate(tab, place.x, place.y)
    color.a > 100 and color.r > color.g + 60
  })
}

pub type Screen = (Int, Int)

pub fn is_in_view(tab: BrowserTab, target: Str, window: Screen) -> Bool {
  box = tab.bounding_box(target)
  box.x >= 0.0
    and box.y >= 0.0
    and box.x + box.width <= F64(window.0)
    and box.y + box.height <= F64(window.1)
}

// A rough copy of the usual diagram, which is smaller than the original and off to one side.
pub const rough_ring = octagon(400, 400, 200)
pub const rough_bar = bar(205, 400, 605, 405)
pub const rough_hook = through([(400, 500), (400, 800), (350, 850), (300, 790)])

// This stops short of the rough ring, which it should cross.
pub const short_hook = through([(400, 720), (400, 900), (350, 950), (300, 890)])

pub fn start_drawing(paper: Paper = :imp, candidate: Candidate = 1) -> BrowserTab {
  tab = open_exam(paper: paper, candidate: candidate)
  take_a_look(tab)
  tab
}

pub fn draw(tab: BrowserTab, strokes: [Stroke]) {
  scale = scale_of(tab)
  for stroke in strokes {
    drag_through(tab, path_of(stroke).map(point => point.times(scale)))
  }
}

// Every move of the pointer takes time, so this leaves out three points in four.
pub fn draw_true_copy(tab: BrowserTab, paper: Paper) {
  draw(tab, copy_of(paper).map(stroke => List.filled_by(11, i => stroke[i * 4])))
}

// The pixels are counted from the corner of `over`.
pub fn drag_through(tab: BrowserTab, pixels: [Point], over: Str = slate) {
  for i, pixel in pixels {
    tab.point_at(over, pixel.x, pixel.y)
    if i == 0 { tab.pointer_down() }
  }

  tab.pointer_up()
}

pub fn summon(tab: BrowserTab) {
  tab.click("Summon")
  expect becomes_true(5s, () => tab.is_visible("Original"))
}

// The grade, the marks and the pass mark.
pub fn report(tab: BrowserTab) -> Text { tab.texts(css(".result")).join(", ") }

pub fn demon_seen(tab: BrowserTab) -> Text { tab.name_of(stage) }
pub fn notes(tab: BrowserTab) -> List<Text> { tab.texts(css(".note")) }
pub fn portraits(tab: BrowserTab) -> List<Text> { tab.texts(css(".yearbook li")) }
pub fn readings(tab: BrowserTab) -> List<Text> { tab.texts(css(".readings p")) }

pub fn speaker(tab: BrowserTab) -> Text { tab.texts(css(".speech strong")).join(", ") }
pub fn controls(tab: BrowserTab) -> List<Text> { tab.texts(css(".controls button")) }

// This leaves out the button that dismisses each.
pub fn toasts(tab: BrowserTab) -> List<Text> {
  tab.texts(css(".toast")).map(text => text.replace(" ×", ""))
}

pub fn best_degree(tab: BrowserTab) -> Text? { tab.texts(css(".best")).first() }

// Which paper of the finals this is, and the marks so far.
pub fn standing(tab: BrowserTab) -> Text {
  tab.texts(css(".finals :is(.place, .so-far)")).join(", ")
}

pub fn open_page(address: Str, sitting: Sitting? = none) -> BrowserTab {
  tab = open_blank_tab()
  tab.set_frame_rate(4)
  if sitting is some(saved) { store_sitting(tab, saved) }
  tab.visit(address)
  tab
}

// Another tab saves this. A page that doesn't hear of it is like one that was frozen.
pub fn store_sitting(tab: BrowserTab, sitting: Sitting, is_heard: Bool = true) {
  tab.store(:local, "sitting", json.encode(sitting), is_heard: is_heard)
}

// This is candidate 1's, and each paper has this many strays.
pub fn store_transcript(tab: BrowserTab, extras: [Int]) {
  tab.store(:local, "transcript", json.encode(transcript_of(extras)))
}

pub fn open_finals(sitting: Sitting = Sitting(1, true)) -> BrowserTab {
  open_page("/?sitting=latest", sitting: sitting)
}

pub fn take_a_look(tab: BrowserTab) {
  tab.click("Show the diagram")
  tab.click("I have it")
}
