import test_tabs { css, open_tab, role, wait }
import ./player {
  color_on_slate, draw, is_in_view, open_exam, rough_bar, shows_diagram, slate, summon,
}

with test_tabs

test "the diagram is shown for five seconds, and then wiped" {
  tab = open_exam()
  expect not shows_diagram(tab)
  tab.click("Show the diagram")
  (on_ring, on_bar) = (color_on_slate(tab, 559, 166), color_on_slate(tab, 700, 486))
  expect on_ring.b > on_ring.r and on_bar.r > on_bar.b
  wait(4500ms)
  expect tab.texts(role(:timer)) == ["1"] and shows_diagram(tab)
  wait(600ms)
  expect tab.count(role(:timer)) == 0 and not shows_diagram(tab)
}

test "the clock stops while the tab is hidden" {
  tab = open_exam()
  tab.click("Show the diagram")
  tab.hide()
  wait(20s)
  tab.show()
  expect tab.texts(role(:timer)) == ["5"]
  tab.click("I have it")
  expect not shows_diagram(tab)
}

test "a double click doesn't hide the diagram as soon as it's shown" {
  tab = open_exam()
  tab.double_click("Show the diagram")
  expect tab.texts(role(:timer)) == ["5"]
}

test "the candidate introduces themselves" {
  tab = open_exam()
  expect tab.is_visible("Agatha Gloomwick") and tab.has_text(css(".speech"), "So kind of you")
}

test "on a phone the page fits, and the diagram is in view when it's shown again" {
  tab = open_exam()
  tab.resize(360, 640)
  tab.click("Show the diagram")
  tab.click("I have it")
  draw(tab, [rough_bar])
  expect not tab.overflows_horizontally(css("html"))
  summon(tab)
  expect not tab.overflows_horizontally(css("html"))
  tab.click("Try again")
  wait(1s)
  expect is_in_view(tab, slate, (360, 640))
}

test "the briefing warns of what each mistake does" {
  warnings = open_exam().texts(css(".side-effects dl > div"))
  expect warnings.size == 7 and warnings[..2] == ["Missed crossing horn", "Missed touch tail"]
}

test "muting is remembered" {
  tab = open_exam()
  tab.click("Mute")
  tab.reload()
  expect tab.is_visible("Unmute")
}

test "random clicks and keys never break the page" {
  set_time_limit(2m)
  open_exam().run_random_steps(40)
}
