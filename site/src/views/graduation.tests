import json
import test_tabs { BrowserTab, css, wait }
import ../paint/chamber { chamber_height, chamber_width }
import ../player {
  best_degree, controls, demon_seen, draw, draw_true_copy, has_chalk, open_finals, open_page,
  portraits, readings, report, rough_hook, shows_diagram, stage, store_sitting, store_transcript,
  summon, take_a_look, toasts,
}
import ../rules/paper { Paper }
import ../rules/sitting { Sitting, nearly_over, sitting_after }
import ../rules/transcript { copies }

with test_tabs

pub fn open_transcript(extras: [Int]) -> BrowserTab {
  tab = open_page("/")
  store_transcript(tab, extras)
  tab.visit("/?transcript=latest")
  tab
}

pub fn rows(tab: BrowserTab) -> List<Text> { tab.texts(css(".transcript tbody tr")) }
pub fn award(tab: BrowserTab) -> List<Text> { tab.texts(css(".award > *")) }

// Looks for the blue of the board, beside its button.
fn wears_mortarboard(tab: BrowserTab) -> Bool {
  tab.set_reduced_motion(true)
  wait(500ms)
  box = tab.bounding_box(stage)
  scale = box.width / chamber_width
  cropped_from_top = (chamber_height * scale - box.height) * 0.85
  color = tab.color_at(stage, 225.0 * scale, 218.0 * scale - cropped_from_top)
  (color.r, color.g, color.b) == (63, 82, 150)
}

test "six true copies by link are an unofficial First, which a reload shows again" {
  set_time_limit(6m)
  tab = open_page("/?finals=1")
  for paper in Paper.all {
    take_a_look(tab)
    draw_true_copy(tab, paper)
    summon(tab)
    tab.click("On to {paper.next()?.title else "graduation"}")
  }

  for _ in 0..2 {
    expect rows(tab) == [
      "Imp 5 of 5 Distinction", "Gremlin 8 of 8 Distinction", "Fiend 10 of 10 Distinction",
      "Horror 12 of 12 Distinction", "Duke 13 of 13 Distinction", "Archdemon 16 of 16 Distinction",
    ]
    expect award(tab) == ["64 of 64 marks", "First"] and tab.is_visible("Unofficial transcript")
    expect tab.is_visible("There’s no higher class.") and tab.has_text(css(".speech"), "A First!")
    expect portraits(tab).size == 6 and tab.is_visible("Sit the finals")
    expect best_degree(tab) is none
    tab.reload()
  }
}

test "the transcript says what the next class up required, and only a degree has a mortarboard" {
  set_time_limit(3m)
  (extras, total, class, speech, missed) = each<([Int; 6], Str, Str, Str, Str)>(
    (
      [1, 2, 1, 1, 1, 1],
      "57 of 64 marks",
      "Second",
      "A Second",
      "A First needs 90%, which is 58 of 64 marks, and allows no Resit. You had 57 marks and no Resit.",
    ),
    (
      [9, 0, 0, 0, 0, 0],
      "59 of 64 marks",
      "Second",
      "A Second",
      "A First needs 90%, which is 58 of 64 marks, and allows no Resit. You had 59 marks and 1 Resit.",
    ),
    (
      [5, 8, 2, 3, 3, 4],
      "39 of 64 marks",
      "Third",
      "A Third",
      "A Second needs 75%, which is 48 of 64 marks, and allows 1 Resit. You had 39 marks and 2 Resits.",
    ),
    (
      [2, 3, 3, 0, 0, 0],
      "56 of 64 marks",
      "No degree",
      "No hat",
      "A Third needs 60%, which is 39 of 64 marks, and allows 2 Resits. You had 56 marks and 3 Resits.",
    ),
  )

  tab = open_transcript(extras)
  expect award(tab) == [total, class] and tab.texts(css(".shortfall")) == [missed]
  expect tab.has_text(css(".speech"), speech) and tab.is_visible("Transcript")
  expect wears_mortarboard(tab) == (class != "No degree")
}

test "each row has its own paper's portrait, and it all fits a phone" {
  tab = open_transcript([9, 0, 1, 0, 0, 2])
  tab.resize(320, 640)
  expect rows(tab) == [
    "Imp 0 of 5 Resit", "Gremlin 8 of 8 Distinction", "Fiend 9 of 10 Pass",
    "Horror 12 of 12 Distinction", "Duke 13 of 13 Distinction", "Archdemon 14 of 16 Pass",
  ]
  expect tab.name_of(css("tr:nth-child(1) canvas")) == "A demon with 9 deformities"
  expect tab.name_of(css("tr:nth-child(6) canvas")) == "A demon with 2 deformities"
  expect not tab.overflows_horizontally(css("html, .transcript, .results"))
  tab.click("Challenge a friend to these finals")
  expect tab.copied() is some(link) and link.ends_with("/?finals=1")
}

test "the sixth Summon ends the sitting, even for someone who leaves before graduation" {
  set_time_limit(2m)
  tab = open_finals(sitting: nearly_over([0, 0, 0, 0, 0, 4]))
  tab.click("Summon")
  tab.reload()
  expect tab.is_visible("On to graduation") and not tab.is_visible("Abandon the finals")

  tab.visit("/")
  take_a_look(tab)
  draw(tab, [rough_hook])
  tab.click("Latest transcript")
  tab.click("Keep drawing")
  expect has_chalk(tab, 400, 700)
  tab.click("Latest transcript")
  tab.click("Abandon it")
  expect award(tab) == ["60 of 64 marks", "First"] and portraits(tab).size == 1
  expect best_degree(tab) == "Best degree: First, 60 of 64"
}

test "a row reopens its paper's demon, marked slate, notes and Original" {
  set_time_limit(2m)
  tab = open_transcript([9, 0, 1, 0, 0, 0])

  // Anywhere in the row will do.
  tab.point_at(css(".transcript tbody tr:first-child"), 400, 20)
  tab.pointer_down()
  tab.pointer_up()
  expect report(tab) == "Resit 0 of 5 marks 4 needed to pass"
  expect tab.texts(css(".note strong")) == List.filled(9, Text("A spare wing"))
  expect demon_seen(tab) == "A demon with {List.filled(9, "a spare wing").join(", ")}"
  expect controls(tab) == ["Original", "Amend", "Back to the transcript"]
  expect has_chalk(tab, 860, 45)
  tab.click("Original")
  expect shows_diagram(tab) and not has_chalk(tab, 860, 45)

  tab.click("Back to the transcript")
  tab.click("Reopen Fiend")
  expect tab.is_visible("Paper 3 of 6: Fiend") and tab.count(css(".note")) == 1
  expect report(tab) == "Pass 9 of 10 marks 8 needed to pass"
  tab.reload()
  expect award(tab) == ["58 of 64 marks", "Second"] and portraits(tab) == []
}

test "an old transcript doesn't give away a diagram to a candidate who is sitting again" {
  set_time_limit(2m)
  tab = open_transcript([0, 0, 0, 0, 0, 0])
  tab.click("Reopen Gremlin")
  expect tab.is_visible("Original")
  store_sitting(tab, sitting_after(copies([1]), is_official: false))
  expect rows(tab).size == 6 and tab.has_text(css(".toast"), "can’t be reopened yet")
  tab.click("Reopen Duke")
  expect rows(tab).size == 6 and not tab.is_visible("Original")
  tab.click("Reopen Imp")
  expect report(tab) == "Distinction 5 of 5 marks 4 needed to pass"
}

test "a transcript's tab that missed the start of the sitting doesn't give its diagram away" {
  set_time_limit(2m)
  tab = open_transcript([0, 0, 0, 0, 0, 0])
  button = each("Reopen Duke", "Original")
  if button == "Original" { tab.click("Reopen Duke") }
  store_sitting(tab, Sitting(1, false), is_heard: false)
  tab.click(button)
  expect rows(tab).size == 6 and tab.address() == "/?transcript=latest"
  expect toasts(tab)
    == ["That diagram is still to be marked in your open finals, so it can’t be reopened yet."]
}

test "an old transcript doesn't give away a diagram to another candidate who has the same picture" {
  set_time_limit(2m)
  tab = open_transcript([0, 0, 0, 0, 0, 0])
  store_sitting(tab, Sitting(65841, false))
  tab.click("Reopen Imp")
  expect rows(tab).size == 6 and tab.has_text(css(".toast"), "can’t be reopened yet")
  tab.click("Reopen Gremlin")
  expect tab.is_visible("Original")
}

test "amending a reopened paper is practice, and leaves the transcript and the degree alone" {
  set_time_limit(3m)
  tab = open_finals(sitting: nearly_over([0, 0, 0, 0, 0, 1]))
  summon(tab)
  expect controls(tab) == ["Original", "On to graduation"]
  tab.click("On to graduation")
  tab.click("Reopen Imp")
  expect controls(tab) == ["Original", "Back to the transcript"]
  tab.click("Back to the transcript")
  tab.click("Reopen Archdemon")
  tab.click("Amend")
  expect readings(tab).size == 9 and tab.is_disabled("Undo")
  expect tab.address() == "/?paper=archdemon&candidate=1"
  expect tab.has_text(css(".toast"), "This is practice")

  tab.click("Latest transcript")
  tab.click("Keep drawing")
  tab.click("Rub out bar I")
  summon(tab)
  expect report(tab) == "Distinction 16 of 16 marks 12 needed to pass"
  expect portraits(tab)
    == ["Agatha Gloomwick Archdemon · Distinction", "Agatha Gloomwick Archdemon · Pass"]
  tab.visit("/?transcript=latest")
  expect rows(tab).last() == "Archdemon 15 of 16 Pass" and award(tab) == ["63 of 64 marks", "First"]
  expect best_degree(tab) == "Best degree: First, 63 of 64"
}

test "amending a reopened paper gives an open sitting no second hand-in, and spoils no secret" {
  set_time_limit(3m)
  tab = open_transcript([2, 2, 0, 0, 0, 0])
  tab.click("Reopen Gremlin")
  sitting = sitting_after(copies([1]), is_official: false)
  store_sitting(tab, sitting, is_heard: false)
  tab.click("Amend")
  expect rows(tab).size == 6 and tab.has_text(css(".toast"), "can’t be reopened yet")

  tab.click("Reopen Imp")
  tab.click("Amend")
  summon(tab)
  expect tab.texts(css(".marks")) == ["3 of 5 marks"]
  tab.click("Resume the finals")
  expect tab.texts(css(".marks")) == ["4 of 5 marks"] and not tab.is_visible("Amend")
  expect tab.stored(:local, "sitting") == json.encode(sitting)
}
