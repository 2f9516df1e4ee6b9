// Going back to a drawing that has been marked.
import test_tabs { BrowserTab, css, role, wait }
import ./player {
  color_on_slate, draw, has_chalk, portraits, readings, rough_bar, rough_hook, rough_ring, slate,
  start_drawing, summon,
}
import ./rules/hands { bar }
import ./rules/stroke { Stroke }

with test_tabs

const true_copy: List<Stroke> = [rough_ring, rough_bar, rough_hook]

// These are in the margin above the copy.
const strays: List<Stroke> =
  List.filled_by(9, i => bar(60.0 + F64(i) * 100.0, 30, 60.0 + F64(i) * 100.0, 100))

fn hand_in(strokes: [Stroke]) -> BrowserTab {
  tab = start_drawing()
  draw(tab, strokes)
  summon(tab)
  tab
}

fn marks(tab: BrowserTab) -> Text { tab.texts(css(".result :is(.stamp, .marks)")).join(", ") }
fn demon(tab: BrowserTab) -> Text { tab.name_of(css("#stage")) }
fn notes(tab: BrowserTab) -> List<Text> { tab.texts(css(".note")) }

// Samples the part of the slate where a missing hook is dotted in, if the ring is the rough one.
fn has_red_chalk(tab: BrowserTab) -> Bool {
  places = List.filled_by(60, i => (180.0 + F64(i % 20) * 6.0, 570.0 + F64(i / 20) * 12.0))
  places.any(((x, y)) => {
    color = color_on_slate(tab, x, y)
    color.a > 100 and color.r > color.g + 60
  })
}

test "adding the missing hook turns a Resit into a distinction" {
  set_time_limit(2m)
  tab = start_drawing()
  draw(tab, [rough_ring, rough_bar])
  earlier = readings(tab)
  expect earlier == ["Ring A encloses and touches bar B", "Bar B touches ring A from inside"]
  summon(tab)
  expect marks(tab) == "Resit, 3 of 5 marks" and demon(tab) == "A demon with a hole"
  expect has_red_chalk(tab)

  tab.click("Amend")
  expect readings(tab) == earlier and has_chalk(tab, 400, 200) and has_chalk(tab, 400, 402)
  expect not has_red_chalk(tab) and notes(tab) == [] and tab.count(role(:timer)) == 0
  expect demon(tab) == "Two eyes wait in a dark doorway" and tab.is_disabled("Undo")

  draw(tab, [rough_hook])
  summon(tab)
  expect marks(tab) == "Distinction, 5 of 5 marks" and demon(tab) == "A demon with no deformities"
  expect not tab.is_visible("Amend") and tab.count(role(:img, "with distinction")) == 1
  expect portraits(tab) == ["Agatha Gloomwick Imp · Distinction", "Agatha Gloomwick Imp · Resit"]
}

test "rubbing out one stray at a time takes off one wing at a time" {
  set_time_limit(2m)
  tab = hand_in(true_copy + strays[..2])
  expect marks(tab) == "Resit, 3 of 5 marks"
  expect demon(tab) == "A demon with a spare wing, a spare wing"
  tab.click("Amend")
  tab.click("Rub out bar D")
  summon(tab)
  expect marks(tab) == "Pass, 4 of 5 marks" and demon(tab) == "A demon with a spare wing"
  tab.click("Amend")
  tab.click("Rub out bar D")
  summon(tab)
  expect marks(tab) == "Distinction, 5 of 5 marks" and portraits(tab).size == 3
}

test "amending costs nothing, and making it worse doesn't lose the best grade" {
  set_time_limit(2m)
  tab = hand_in(true_copy + strays[..1])
  earlier = notes(tab)
  expect marks(tab) == "Pass, 4 of 5 marks" and earlier.size == 1
  tab.click("Amend")
  summon(tab)
  expect marks(tab) == "Pass, 4 of 5 marks" and notes(tab) == earlier
  tab.click("Amend")
  draw(tab, strays[1..3])
  summon(tab)
  expect marks(tab) == "Resit, 2 of 5 marks" and tab.count(role(:img, "passed")) == 1
  expect demon(tab) == "A demon with a spare wing, a spare wing, a spare wing"
}

test "Amend waits for the grade, and stands beside Original" {
  tab = start_drawing()
  draw(tab, [rough_bar])
  tab.click("Summon")
  wait(1500ms)
  expect notes(tab).size == 1 and not tab.is_visible("Amend")
  wait(3s)
  expect tab.texts(css(".controls button"))[..3] == ["Original", "Amend", "Try again"]
}
