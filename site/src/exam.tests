import test_tabs { css, role, wait }
import ./player {
  controls, demon_seen, drag_through, draw, draw_true_copy, has_chalk, open_exam, open_page,
  portraits, report, rough_bar, rough_hook, rough_ring, speaker, start_drawing, summon, take_a_look,
}
import ./rules/geometry { Point }
import ./rules/hands { bar }

with test_tabs

test "the README's example is a distinction, and then a pass with a misplaced tail" {
  set_time_limit(2m)
  tab = open_page("/?paper=imp&candidate=1")
  expect tab.is_visible("Paper 1: Imp") and speaker(tab) == "Agatha Gloomwick"
  take_a_look(tab)
  draw(tab, [rough_ring, rough_bar, rough_hook])
  summon(tab)
  expect report(tab) == "Distinction 5 of 5 marks 4 needed to pass"
  expect demon_seen(tab) == "A demon with no deformities"

  tab.click("Try again")
  tab.click("I have it")
  draw(tab, [rough_ring, bar(100, 400, 700, 400), rough_hook])
  summon(tab)
  expect report(tab) == "Pass 4 of 5 marks 4 needed to pass"
  expect demon_seen(tab) == "A demon with a misplaced tail"
}

test "a pass leads on to the next paper, and is remembered" {
  tab = start_drawing()
  draw(tab, [rough_ring, bar(100, 400, 700, 400), rough_hook])
  summon(tab)
  tab.click("On to Gremlin")
  expect tab.is_visible("Paper 2: Gremlin") and tab.is_visible("4 shapes, shown for 7 seconds")
  tab.visit("/")
  expect tab.is_visible("Paper 2: Gremlin") and tab.count(role(:img, "passed")) == 1
  expect portraits(tab) == ["Agatha Gloomwick Imp · Pass"]
  expect tab.name_of(css(".yearbook canvas")) == "A demon with 1 deformity"

  // The portrait has its tail by its ear, and none at the back.
  portrait = css(".yearbook canvas")
  scale = tab.bounding_box(portrait).width / 400.0
  expect tab.color_at(portrait, 72.0 * scale, 161.0 * scale).a == 255
  expect tab.color_at(portrait, 311.0 * scale, 307.0 * scale).a == 0
}

test "a resit stays on the same paper, with someone new" {
  tab = start_drawing()
  draw(tab, [rough_bar])
  summon(tab)
  tab.click("Challenge a friend to this diagram")
  expect tab.copied() is some(link) and link.ends_with("/?paper=imp&candidate=1")
  tab.click("Next candidate")
  newcomer = speaker(tab)
  expect tab.is_visible("Paper 1: Imp") and newcomer != "Agatha Gloomwick"
  tab.reload()
  expect speaker(tab) == newcomer
}

test "the last paper leads to another candidate, and the page opens there once all are passed" {
  set_time_limit(2m)
  tab = start_drawing(paper: :archdemon)
  draw_true_copy(tab, :archdemon)
  summon(tab)
  expect report(tab) == "Distinction 16 of 16 marks 12 needed to pass"
  expect controls(tab)
    == ["Original", "Try again", "Next candidate", "Challenge a friend to this diagram"]
  tab.click("Next candidate")
  expect tab.is_visible("Paper 6: Archdemon") and speaker(tab) != "Agatha Gloomwick"
  tab.visit("/")
  expect tab.is_visible("Paper 1: Imp")
  tab.store(:local, "yearbook", `{"passes":["imp","gremlin","fiend","horror","duke","archdemon"]}`)
  tab.visit("/")
  expect tab.is_visible("Paper 6: Archdemon")
}

test "the same movements of the mouse get the same grade, wherever they're made" {
  set_time_limit(2m)

  // These are pixels. The hook's overshoot is at the very edge of its allowance.
  movements: List<List<Point>> = [
    [Point(20, 20), Point(160, 20), Point(160, 160), Point(20, 160), Point(20, 20)],
    [Point(0, 50), Point(190, 50)],
    [Point(80, 146), Point(80, 220), Point(60, 240), Point(40, 220)],
  ]

  results = [10.0, 100.0].map(shift => {
    tab = start_drawing()
    for path in movements {
      drag_through(tab, path.map(pixel => pixel.plus(Point(shift, shift))))
    }

    summon(tab)
    shown = report(tab)
    tab.close()
    shown
  })

  expect results[0] == results[1]
}

test "changing papers asks before it throws a drawing away" {
  tab = start_drawing()
  draw(tab, [rough_hook])
  tab.click("Fiend")
  tab.click("Keep drawing")
  expect has_chalk(tab, 400, 700)
  tab.click("Fiend")
  tab.click("Abandon it")
  expect tab.browser_messages() == []
  tab.click("Show the diagram")
  tab.click("I have it")
  expect tab.is_visible("You’ve drawn 0. The diagram had 5 shapes.")
}

test "a reload asks before it throws a drawing away" {
  tab = start_drawing()
  draw(tab, [rough_hook])
  tab.reload()
  expect tab.browser_messages() == ["Leave site?"]
}

test "leaving the page asks nothing when there's no drawing to lose" {
  set_time_limit(2m)
  tab = start_drawing()
  if each(false, true) {
    draw(tab, [rough_hook])
    summon(tab)
  }

  tab.reload()
  expect tab.browser_messages() == []
}

test "changing papers while studying stops the clock" {
  tab = open_exam()
  tab.click("Show the diagram")
  tab.click("Duke")
  wait(6s)
  expect tab.is_visible("Show the diagram")
}

test "leaving while the demon arrives keeps its result, and none of its notes" {
  tab = start_drawing()
  draw(tab, [rough_bar])
  tab.click("Summon")
  wait(1500ms)
  expect tab.count(css(".note")) == 1 and portraits(tab) == []
  tab.click("Duke")
  wait(2s)
  expect portraits(tab) == ["Agatha Gloomwick Imp · Resit"]
  expect demon_seen(tab) == "Two eyes wait in a dark doorway"
}

test "two tabs that summon together share one yearbook" {
  set_time_limit(2m)
  (first, second) = (start_drawing(), start_drawing())
  draw(first, [rough_bar])
  draw(second, [rough_hook])
  first.click("Summon")
  summon(second)
  expect portraits(first).size == 2 and portraits(second).size == 2
}

test "a yearbook that can't be read doesn't stop the exam" {
  tab = open_exam()
  tab.store(:local, "yearbook", `{"portraits": [{"candidate": -4}]}`)
  tab.visit("/")
  expect tab.is_visible("Paper 1: Imp") and portraits(tab) == []
}
