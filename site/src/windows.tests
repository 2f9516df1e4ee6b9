// The slate and the demon in windows of every shape.
import math { tau }
import test_tabs { BrowserTab, css, role, wait }
import ./player {
  Screen, demon_seen, drag_through, is_in_view, open_exam, open_page, readings, report,
  shows_diagram, slate, stage, start_drawing, summon, take_a_look,
}
import ./rules/geometry { Point }
import ./rules/sitting { Sitting }

with test_tabs

const frame = css(".slate")
const frame_width = 10.0

// Common sizes, the smallest, and both sides of each width at which the layout changes.
const widths = [320, 390, 479, 568, 619, 620, 768, 844, 999, 1000, 1280, 2560]
const heights = [320, 390, 433, 600, 844, 1440]

fn open_in(window: Screen) -> BrowserTab {
  tab = open_exam()
  tab.resize(window.0, window.1)
  tab
}

// These are in pixels, about the ring's center.
const ring = List.filled_by(13, i => Point(0, 0).step(F64(i) * tau / 12.0, 50))
const bar: List<Point> = [Point(-50, 0), Point(50, 0)]
const crossing_hook: List<Point> = [Point(0, 25), Point(0, 110), Point(-12, 122), Point(-24, 106)]
const floating_hook: List<Point> = [Point(-18, 18), Point(14, 18), Point(20, 25), Point(10, 32)]

// `center` is measured from the frame's corner, since the frame is all that a player has to go by.
fn draw_about(tab: BrowserTab, center: Point, paths: [List<Point>]) {
  for path in paths {
    drag_through(tab, path.map(point => center.plus(point)), over: frame)
  }
}

test "a true copy is a distinction just within the top of the frame, and just within the bottom" {
  set_time_limit(4m)
  tab = open_in(each((844, 390), (911, 433), (667, 375), (768, 1024)))
  tab.click("Show the diagram")
  for y in [frame_width + 52.0, tab.bounding_box(frame).height - frame_width - 124.0] {
    tab.click("I have it")
    tab.scroll_by(frame, 0, tab.bounding_box(frame).y + y - 100.0)
    draw_about(tab, Point(150, y), [ring, bar, crossing_hook])
    expect readings(tab).size == 3
    summon(tab)
    expect report(tab) == "Distinction 5 of 5 marks 4 needed to pass"
    tab.click("Try again")
  }
}

test "on a phone on its side, the demon arrives with its extra horn in view" {
  tab = open_in((844, 390))
  take_a_look(tab)
  draw_about(tab, Point(150, 150), [ring, bar, floating_hook])
  summon(tab)
  expect report(tab) == "Pass 4 of 5 marks 4 needed to pass"
  expect demon_seen(tab) == "A demon with an extra horn"
  expect is_in_view(tab, stage, (844, 390))
}

test "on a small screen, the finals' one look shows the whole diagram and the count of seconds" {
  set_time_limit(2m)
  window = each<Screen>((568, 320), (600, 400), (320, 568))
  tab = open_page("/?finals=1")
  tab.resize(window.0, window.1)
  tab.click("Show the diagram")
  expect is_in_view(tab, slate, window)
  expect is_in_view(tab, role(:timer), window)
}

test "a phone that's turned during the look keeps the diagram and its count in view" {
  tab = open_page("/?finals=1")
  tab.resize(390, 844)
  tab.click("Show the diagram")
  wait(1s)
  tab.resize(844, 390)
  expect tab.texts(role(:timer)) == ["4"] and shows_diagram(tab)
  expect [frame, role(:timer)].all(part => is_in_view(tab, part, (844, 390)))
  wait(1s)
  expect tab.texts(role(:timer)) == ["3"]
}

test "in any window, what takes chalk is a square that fills the frame" {
  set_time_limit(4m)
  tab = start_drawing()
  var misfits = List<Screen>()
  for width in widths {
    for height in heights {
      tab.resize(width, height)
      (outer, inner) = (tab.bounding_box(frame), tab.bounding_box(slate))
      errors = [
        inner.height - inner.width,
        inner.x - outer.x - frame_width,
        inner.y - outer.y - frame_width,
        outer.width - inner.width - frame_width * 2.0,
        outer.height - inner.height - frame_width * 2.0,
      ]
      if errors.any(error => error.abs() > 0.1) { misfits.push((width, height)) }
    }
  }

  expect misfits == []
}

test "in any window, the whole slate is in view for the look, and again for drawing" {
  set_time_limit(4m)
  width = each(widths)
  tab = open_exam()
  for height in heights {
    tab.resize(width, height)
    tab.click("Show the diagram")
    expect [frame, role(:timer)].all(part => is_in_view(tab, part, (width, height)))
    tab.click("I have it")
    expect is_in_view(tab, frame, (width, height))
    tab.click("Imp")
  }
}

test "a toast hides none of the diagram, and doesn't keep the chalk from the slate" {
  tab = open_page("/?paper=imp&candidate=1", sitting: Sitting(1, true))
  tab.resize(568, 320)
  toast = css(".toast")
  expect tab.is_visible(toast)
  tab.click("Show the diagram")
  expect not tab.is_visible(toast)
  tab.click("I have it")
  (over, under) = (tab.bounding_box(toast), tab.bounding_box(frame))
  expect over.overlaps(under)
  draw_about(tab, Point(max(over.x - under.x, 0.0) + 70.0, over.y - under.y + 30.0), [bar])
  expect readings(tab) == ["Bar A stands alone"]
}

test "the notice of an unsaved yearbook hides none of the diagram, and lets chalk through" {
  set_time_limit(2m)
  tab = open_in((568, 320))
  tab.set_storage_full(true)
  take_a_look(tab)
  draw_about(tab, Point(100, 100), [bar])
  summon(tab)
  notice = css("#notices")
  expect tab.has_text(notice, "couldn't be saved")
  tab.click("Try again")
  expect not tab.is_visible(notice)
  tab.click("I have it")
  (over, under) = (tab.bounding_box(notice), tab.bounding_box(frame))
  expect over.overlaps(under)
  draw_about(tab, Point(70, over.y - under.y + 15.0), [bar])
  expect readings(tab) == ["Bar A stands alone"]
}

test "after a phone is turned, chalk lands under the pointer from corner to corner" {
  set_time_limit(4m)
  (long, short) = each((568, 320), (844, 390), (1024, 768))
  tab = open_in((short, long))
  take_a_look(tab)
  for window in [(long, short), (short, long)] {
    tab.resize(window.0, window.1)
    expect is_in_view(tab, frame, window)

    box = tab.bounding_box(frame)
    inset = frame_width + 1.0
    corners: List<Point> = [Point(inset, inset), Point(box.width - inset, box.height - inset)]
    draw_about(tab, Point(0, 0), [corners])
    expect corners.all(at => tab.color_at(slate, at.x - frame_width, at.y - frame_width).a > 0)
    tab.click("Wipe")
  }
}

test "in any window, the whole demon is in view when it arrives" {
  set_time_limit(4m)
  width = each(widths)
  tab = open_in((width, 800))
  for height in heights {
    tab.resize(width, height)
    take_a_look(tab)
    draw_about(tab, Point(100, 100), [bar])
    tab.click("Summon")
    expect is_in_view(tab, stage, (width, height))

    // A chamber that's any wider than this is cropped to below the top of a demon's head.
    chamber = tab.bounding_box(stage)
    expect chamber.width <= chamber.height / 1.09
    tab.click("Imp")
  }
}
