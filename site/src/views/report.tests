import test_tabs { css, role, wait }
import ../player { draw, has_chalk, rough_bar, rough_hook, rough_ring, start_drawing, summon }
import ../rules/hands { bar, through }

with test_tabs

test "a rough but true copy gets a distinction" {
  tab = start_drawing()
  expect tab.is_disabled("Summon")
  draw(tab, [rough_hook, rough_bar, rough_ring])
  summon(tab)
  expect tab.texts(css(".result")) == ["Distinction 5 of 5 marks 4 needed to pass"]
  expect tab.count(css(".note")) == 0 and tab.is_visible(css(".praise"))
}

test "one wrong relation is one note, and still a pass" {
  tab = start_drawing()
  draw(tab, [rough_ring, bar(100, 400, 700, 400), rough_hook])
  summon(tab)
  expect tab.texts(css(".result")) == ["Pass 4 of 5 marks 4 needed to pass"]
  expect tab.texts(css(".note")) == [
    "1 A misplaced tail −1 Forgive me, but bar B crosses ring A, when it should touch it from inside.",
  ]
}

test "a missing shape, a wrong one and a smudge each get a note" {
  tab = start_drawing()
  draw(tab, [
    through([(700, 700), (750, 900), (800, 700), (850, 900)]),
    rough_ring,
    bar(400, 500, 400, 800),
  ])
  summon(tab)
  expect tab.texts(css(".result")) == ["Resit 1 of 5 marks 4 needed to pass"]
  expect tab.texts(css(".note")) == [
    "1 A hole −2 Forgive me, but a bar is missing, along with its links.",
    "2 A toadstool −1 If I may, bar C should be a hook.",
    "3 A spare wing −1 I hate to mention it, but I can’t make out smudge A.",
  ]
}

test "trying again shows the same diagram, and then a clean slate" {
  tab = start_drawing()
  draw(tab, [rough_hook])
  summon(tab)
  tab.click("Try again")
  expect tab.texts(role(:timer)) == ["5"] and has_chalk(tab, 700, 486)
  tab.click("I have it")
  expect not has_chalk(tab, 400, 700) and tab.is_disabled("Undo")
  draw(tab, [rough_ring, rough_bar])
  summon(tab)
  expect tab.texts(css(".note strong")) == ["A hole"]
}
