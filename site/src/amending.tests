// Going back to a drawing that has been marked.
import test_tabs { BrowserTab, css, role, wait }
import ./player {
  controls, demon_seen, draw, has_chalk, has_red_chalk, is_in_view, notes, portraits, readings,
  report, rough_bar, rough_hook, rough_ring, shows_diagram, slate, start_drawing, summon,
}
import ./rules/geometry { Point }
import ./rules/hands { bar, octagon, strays }
import ./rules/stroke { Stroke }

with test_tabs

const true_copy: List<Stroke> = [rough_ring, rough_bar, rough_hook]

fn hand_in(strokes: [Stroke]) -> BrowserTab {
  tab = start_drawing()
  draw(tab, strokes)
  summon(tab)
  tab
}

// The part of the slate where a missing hook is dotted in, if the ring is the rough one.
const where_the_hook_belongs =
  List.filled_by(60, i => Point(180.0 + F64(i % 20) * 6.0, 570.0 + F64(i / 20) * 12.0))

test "adding the missing hook turns a Resit into a distinction" {
  set_time_limit(2m)
  tab = start_drawing()
  draw(tab, [rough_ring, rough_bar])
  earlier = readings(tab)
  expect earlier == ["Ring A encloses and touches bar B", "Bar B touches ring A from inside"]
  summon(tab)
  expect report(tab) == "Resit 3 of 5 marks 4 needed to pass"
  expect demon_seen(tab) == "A demon with a hole"
  expect has_red_chalk(tab, where_the_hook_belongs)

  tab.click("Amend")
  expect readings(tab) == earlier and has_chalk(tab, 400, 200) and has_chalk(tab, 400, 402)
  expect not has_red_chalk(tab, where_the_hook_belongs)
    and notes(tab) == []
    and tab.count(role(:timer)) == 0
  expect demon_seen(tab) == "Two eyes wait in a dark doorway" and tab.is_disabled("Undo")

  draw(tab, [rough_hook])
  summon(tab)
  expect report(tab) == "Distinction 5 of 5 marks 4 needed to pass"
  expect demon_seen(tab) == "A demon with no deformities"
  expect not tab.is_visible("Amend") and tab.count(role(:img, "with distinction")) == 1
  expect portraits(tab) == ["Agatha Gloomwick Imp · Distinction", "Agatha Gloomwick Imp · Resit"]
}

test "rubbing out one stray at a time takes off one wing at a time" {
  set_time_limit(2m)
  tab = hand_in(true_copy + strays(2))
  expect report(tab) == "Resit 3 of 5 marks 4 needed to pass"
  expect demon_seen(tab) == "A demon with a spare wing, a spare wing"
  tab.click("Amend")
  tab.click("Rub out bar D")
  summon(tab)
  expect report(tab) == "Pass 4 of 5 marks 4 needed to pass"
  expect demon_seen(tab) == "A demon with a spare wing"
  tab.click("Amend")
  tab.click("Rub out bar D")
  summon(tab)
  expect report(tab) == "Distinction 5 of 5 marks 4 needed to pass" and portraits(tab).size == 3
}

test "amending costs nothing, and making it worse doesn't lose the best grade" {
  set_time_limit(2m)
  tab = hand_in(true_copy + strays(1))
  earlier = notes(tab)
  expect report(tab) == "Pass 4 of 5 marks 4 needed to pass" and earlier.size == 1
  tab.click("Amend")
  summon(tab)
  expect report(tab) == "Pass 4 of 5 marks 4 needed to pass" and notes(tab) == earlier
  tab.click("Amend")
  draw(tab, strays(3)[1..])
  summon(tab)
  expect report(tab) == "Resit 2 of 5 marks 4 needed to pass"
    and tab.count(role(:img, "passed")) == 1
  expect demon_seen(tab) == "A demon with a spare wing, a spare wing, a spare wing"
}

test "Amend waits for the grade, and stands beside Original" {
  tab = start_drawing()
  draw(tab, [rough_bar])
  tab.click("Summon")
  wait(1500ms)
  expect notes(tab).size == 1 and not tab.is_visible("Amend")
  wait(3s)
  expect controls(tab)[..3] == ["Original", "Amend", "Try again"]
}

test "a full slate can be amended, and Undo stops at what was handed in" {
  set_time_limit(3m)
  tab = hand_in(true_copy + strays(9))
  expect report(tab) == "Resit 0 of 5 marks 4 needed to pass"
  tab.click("Amend")
  handed_in = readings(tab)
  expect handed_in.size == 12 and tab.has_text(role(:alert), "That’s all the chalk.")
  draw(tab, [bar(900, 700, 900, 900)])
  expect readings(tab) == handed_in and tab.is_disabled("Undo")

  tab.click("Redo bar L")
  draw(tab, [octagon(850, 800, 80)])
  expect readings(tab) == handed_in[..11] + ["Ring L stands alone"]
  tab.click("Wipe")
  expect readings(tab) == []
  tab.click("Undo")
  tab.click("Undo")
  expect readings(tab) == handed_in and has_chalk(tab, 860, 65) and tab.is_disabled("Undo")
  tab.press("ctrl+z")
  expect readings(tab) == handed_in
}

test "Amend puts the original away, leaving asks first, and Try again still starts afresh" {
  set_time_limit(2m)
  tab = hand_in([rough_ring, rough_bar])
  tab.click("Original")
  expect shows_diagram(tab)
  tab.click("Amend")
  expect has_chalk(tab, 400, 200) and not shows_diagram(tab)
  tab.click("Duke")
  tab.click("Keep drawing")
  expect readings(tab).size == 2

  summon(tab)
  expect tab.name_of(slate) == "Your drawing, as the candidate has marked it"
  expect has_chalk(tab, 400, 200) and not shows_diagram(tab)
  tab.click("Try again")
  wait(4500ms)
  expect tab.texts(role(:timer)) == ["1"] and shows_diagram(tab)
  wait(600ms)
  expect tab.is_visible("You’ve drawn 0. The diagram had 3 shapes.")
  expect not has_chalk(tab, 400, 200) and not shows_diagram(tab)
}

test "an amended drawing gets the same report as one that's drawn in one go" {
  set_time_limit(3m)
  (long_bar, straight_hook) = (bar(100, 400, 700, 400), bar(400, 500, 400, 800))
  (first_stray, second_stray) = (strays(2)[0], strays(2)[1])
  amended = hand_in([first_stray, rough_ring, rough_bar, second_stray])
  amended.click("Amend")
  amended.click("Redo bar C")
  draw(amended, [long_bar])
  amended.click("Rub out bar A")
  summon(amended)
  amended.click("Amend")
  draw(amended, [straight_hook])
  summon(amended)
  expected = (amended.texts(css(".exam-sheet")), demon_seen(amended))
  expect expected.1 == "A demon with a toadstool, a misplaced tail, a spare wing"

  amended.close()
  fresh = hand_in([rough_ring, long_bar, second_stray, straight_hook])
  expect (fresh.texts(css(".exam-sheet")), demon_seen(fresh)) == expected
}

test "a double click on Amend doesn't wipe or summon, and a reload then asks first" {
  tab = hand_in([rough_ring, rough_bar])
  tab.double_click("Amend")
  expect readings(tab).size == 2 and tab.is_disabled("Undo")
  tab.reload()
  expect tab.browser_messages() == ["Leave site?"] and portraits(tab).size == 1
}

// With a long report above it, the slate has far to move.
test "on a phone a Resit's buttons fit, and Amend brings the slate into view" {
  set_time_limit(3m)
  tab = hand_in(each<List<Stroke>>([rough_ring, rough_bar], true_copy + strays(9)))
  tab.resize(390, 640)
  buttons = tab.bounding_boxes(css(".controls button"))
  expect buttons.size == 5 and not tab.overflows_horizontally(css("html, .controls button"))
  for i, button in buttons {
    expect button.x >= 0.0 and button.x + button.width <= 390.0 and button.height >= 36.0
    expect not buttons[..i].any(other => other.overlaps(button))
  }

  tab.click("Amend")
  wait(1s)
  expect is_in_view(tab, slate, (390, 640))
  expect not tab.overflows_horizontally(css("html"))
}
