import test_tabs { css, role, wait }
import ./player {
  controls, demon_seen, draw, has_chalk, open_finals, portraits, readings, report, rough_bar,
  rough_hook, rough_ring, shows_diagram, standing, start_drawing, summon, take_a_look,
}
import ./rules/hands { bar }
import ./rules/sitting { nearly_over, sitting_after }
import ./rules/transcript { copies }

with test_tabs

test "sitting the finals asks before it throws a drawing away, and starts at the first paper" {
  tab = start_drawing(paper: :fiend)
  draw(tab, [rough_hook])
  tab.click("Sit the finals")
  tab.click("Keep drawing")
  expect has_chalk(tab, 400, 700) and tab.is_visible("Sit the finals")
  tab.click("Sit the finals")
  tab.click("Abandon it")
  expect standing(tab) == "Paper 1 of 6: Imp, No marks yet" and tab.is_visible("Finals")
  expect tab.is_visible("Show the diagram") and not tab.is_visible("Agatha Gloomwick")
  expect tab.count(css(".papers [aria-pressed=true]")) == 0
}

test "a resit leads on to the next paper, with no second try" {
  tab = open_finals()
  take_a_look(tab)
  draw(tab, [rough_ring, rough_bar])
  tab.click("Summon")
  expect standing(tab) == "Paper 1 of 6: Imp, No marks yet"
  wait(3s)
  expect standing(tab) == "Paper 1 of 6: Imp, 3 of 5 marks so far"
  expect controls(tab) == ["Original", "On to Gremlin"]
  tab.click("On to Gremlin")
  expect standing(tab) == "Paper 2 of 6: Gremlin, 3 of 5 marks so far"
  expect portraits(tab) == ["Agatha Gloomwick Imp · Resit"]
  tab.click("Show the diagram")
  expect tab.texts(role(:timer)) == ["7"]
}

test "a reload or a pause keeps the strokes and the result, and doesn't give the look back" {
  set_time_limit(2m)
  tab = open_finals()
  tab.click("Show the diagram")
  wait(1s)
  expect shows_diagram(tab)
  tab.reload()
  expect not shows_diagram(tab) and readings(tab) == []
  expect controls(tab) == ["Undo", "Wipe", "Summon"]

  draw(tab, [rough_ring, rough_hook])
  tab.click("Duke")
  expect tab.is_visible("Paper 5: Duke")
  tab.click("Resume the finals")
  expect readings(tab) == ["Ring A crosses hook B", "Hook B crosses ring A"]
  tab.reload()
  expect readings(tab).size == 2 and has_chalk(tab, 400, 700)

  tab.click("Summon")
  tab.reload()
  expect report(tab) == "Resit 3 of 5 marks 4 needed to pass"
  expect tab.texts(css(".note strong")) == ["A hole"]
  wait(3s)
  expect tab.count(css(".note")) == 1 and portraits(tab) == ["Agatha Gloomwick Imp · Resit"]
  expect tab.browser_messages() == []
}

test "pausing while studying spends the look, and Undo and Wipe are saved too" {
  tab = open_finals()
  tab.click("Show the diagram")
  tab.click("Imp")
  tab.click("Resume the finals")
  expect not shows_diagram(tab) and tab.is_visible("Summon")
  draw(tab, [rough_bar, rough_hook])
  tab.click("Undo")
  tab.reload()
  expect readings(tab) == ["Bar A stands alone"]
  tab.click("Wipe")
  tab.reload()
  expect readings(tab) == [] and tab.is_visible("Summon")
}

test "a drawing gets the same report in the finals as in practice, and again after a reload" {
  set_time_limit(2m)
  drawing = [rough_ring, bar(100, 400, 700, 400), bar(400, 500, 400, 800), bar(850, 200, 850, 600)]
  practice = start_drawing()
  draw(practice, drawing)
  summon(practice)
  expected = (practice.texts(css(".exam-sheet")), demon_seen(practice))
  expect expected.1 == "A demon with a toadstool, a misplaced tail, a spare wing"

  practice.close()
  finals = open_finals()
  take_a_look(finals)
  draw(finals, drawing)
  summon(finals)
  expect (finals.texts(css(".exam-sheet")), demon_seen(finals)) == expected
  finals.reload()
  expect (finals.texts(css(".exam-sheet")), demon_seen(finals)) == expected
}

test "abandoning asks first, and leaves the yearbook alone" {
  tab = open_finals()
  take_a_look(tab)
  draw(tab, [rough_bar])
  summon(tab)
  tab.click("Abandon the finals")
  tab.click("Carry on")
  expect tab.is_visible("On to Gremlin")
  tab.click("Abandon the finals")
  tab.click("Abandon them")
  expect tab.is_visible("Sit the finals") and standing(tab) == ""
  tab.visit("/?sitting=latest")
  expect tab.is_visible("Sit the finals") and portraits(tab) == ["Agatha Gloomwick Imp · Resit"]
}

test "the marks so far add up every paper that has been marked" {
  tab = open_finals(sitting: sitting_after(copies([1, 0, 3])))
  expect standing(tab) == "Paper 3 of 6: Fiend, 19 of 23 marks so far"
}

test "on a phone the finals fit, and the next paper's place is in view" {
  tab = open_finals(sitting: sitting_after(copies([1, 0, 3]), is_official: false))
  tab.resize(360, 640)
  tab.click("On to Horror")
  wait(1s)
  expect not tab.overflows_horizontally(css("html")) and tab.bounding_box(css(".place")).y >= 0.0
}

test "random clicks and keys never break the finals" {
  set_time_limit(4m)
  open_finals(sitting: each(Sitting(1, true), nearly_over([0, 2, 0, 1, 0, 3]))).run_random_steps(40)
}
