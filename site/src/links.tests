// Links to the finals, and links to practice that would give them away.
import json
import test_tabs { BrowserTab, css }
import ./player {
  draw, open_exam, open_page, portraits, rough_bar, shows_diagram, speaker, standing, store_sitting,
  store_transcript, summon, take_a_look, toasts,
}
import ./rules/sitting { Sitting, sitting_after }
import ./rules/transcript { copies }

with test_tabs

const at_gremlin = "Paper 2 of 6: Gremlin, 5 of 5 marks so far"

fn open_after_imp(address: Str) -> BrowserTab {
  var sitting = sitting_after(copies([0]))
  expect sitting.advance(1, :imp, :go_on)
  open_page(address, sitting: sitting)
}

fn says_why(tab: BrowserTab) -> Bool {
  tab.texts(css(".toast")).any(text => text.contains("still to be marked in your finals"))
}

test "a practice link opens the paper and the candidate that it names, if there are such" {
  tab = open_page("/?paper=fiend")
  expect tab.is_visible("Paper 3: Fiend")
  tab.visit("/?paper=nonsense&candidate=1")
  expect tab.is_visible("Paper 1: Imp") and speaker(tab) == "Agatha Gloomwick"
  tab.visit("/?paper=duke&candidate=99999")
  expect tab.is_visible("Paper 5: Duke") and speaker(tab) == "Prudence Dreadful, Jr."

  var speakers = Set<Text>()
  for _ in 0..3 {
    tab.visit("/?paper=duke&candidate=100000")
    expect tab.is_visible("Paper 5: Duke") and toasts(tab) == []
    speakers.add(speaker(tab))
  }

  expect speakers.size > 1
}

test "a link to the sitting comes before one to a transcript, and each needs something to show" {
  tab = open_page("/?transcript=latest")
  expect tab.is_visible("Paper 1: Imp") and standing(tab) == ""
  store_transcript(tab, [0, 0, 0, 0, 0, 0])
  tab.visit("/?sitting=latest&transcript=latest")
  expect tab.texts(css(".award")) == ["64 of 64 marks First"]
  tab.visit("/?finals=2")
  tab.visit("/?transcript=latest&sitting=latest")
  expect standing(tab) == "Paper 1 of 6: Imp, No marks yet"
  expect speaker(tab) == "Bifrons the Punctual" and tab.address() == "/?sitting=latest"
}

test "a challenge that's declined opens practice at the paper that its address names" {
  tab = open_after_imp("/?finals=2&paper=duke&candidate=3")
  tab.click("Keep them")
  expect tab.is_visible("Paper 5: Duke") and tab.address().starts_with("/?paper=duke&candidate=")
}

test "a link begins an unofficial sitting, and following it again gives no second look" {
  tab = open_page("/?finals=1")
  expect tab.is_visible("Unofficial finals") and speaker(tab) == "Agatha Gloomwick"
  expect tab.address() == "/?sitting=latest"
  tab.click("Show the diagram")
  expect shows_diagram(tab)
  tab.visit("/?finals=1")
  expect not shows_diagram(tab) and tab.is_visible("Summon")
}

test "a link to the open sitting resumes it, and leaves it official" {
  tab = open_after_imp("/?finals=1")
  expect standing(tab) == at_gremlin and tab.is_visible("Finals")
}

test "a link to another sitting asks first" {
  tab = open_after_imp("/?finals=2")
  expect tab.has_text(css("dialog"), "Abandon Agatha Gloomwick’s finals?")
  tab.click("Keep them")
  tab.reload()
  tab.click("Resume the finals")
  expect standing(tab) == at_gremlin
  tab.visit("/?finals=2")
  tab.click("Abandon them")
  expect standing(tab) == "Paper 1 of 6: Imp, No marks yet" and tab.is_visible("Unofficial finals")
  expect speaker(tab) == "Bifrons the Punctual"
}

test "a challenge is taken up even if its address also names a secret diagram" {
  set_time_limit(2m)
  tab = open_page("/?finals=7")
  tab.visit("/?finals=7&paper=imp&candidate=7")
  expect standing(tab) == "Paper 1 of 6: Imp, No marks yet" and tab.is_visible("Show the diagram")
  sitter = speaker(tab)
  tab.visit("/?finals=8&paper=imp&candidate=7")
  expect tab.has_text(css("dialog"), "Abandon {sitter}’s finals?")
  tab.click("Keep them")
  expect tab.is_visible("Resume the finals") and speaker(tab) != sitter
  expect tab.stored(:local, "sitting") == json.encode(Sitting(7, false))
}

// Where the player has ended up, and what they've been asked or told.
fn arrival_at(tab: BrowserTab, address: Str) -> (Text, List<Text>) {
  tab.visit(address)
  (standing(tab), tab.texts(css(".finals button, .award, dialog, .toast")))
}

test "a link to the finals or a transcript does the same, whatever practice its address names" {
  set_time_limit(4m)
  link = each("finals=1", "finals=2", "sitting=latest", "transcript=latest")
  tab = open_page("/", sitting: Sitting(1, true))
  store_transcript(tab, [0, 0, 0, 0, 0, 0])
  expected = arrival_at(tab, "/?{link}")
  expect expected != arrival_at(tab, "/")
  for practice in [
    "candidate=1", "paper=duke&candidate=1", "paper=imp&candidate=65841", "paper=imp&candidate=2",
    "paper=x&candidate=x",
  ] {
    expect arrival_at(tab, "/?{link}&{practice}") == expected
    expect arrival_at(tab, "/?{practice}&{link}") == expected
  }
}

test "a challenge comes before a link to the sitting or a transcript" {
  tab = open_after_imp("/?sitting=latest&transcript=latest&finals=2")
  expect tab.has_text(css("dialog"), "Abandon Agatha Gloomwick’s finals?")
}

test "a link to no candidate opens practice, and keeps the sitting" {
  set_time_limit(2m)
  tab = open_after_imp("/?finals={each("100000", "x", "-1", "")}")
  expect tab.is_visible("Paper 1: Imp") and standing(tab) == ""
  tab.click("Resume the finals")
  expect standing(tab) == at_gremlin
}

test "a link to an unmarked diagram opens another candidate, and says why" {
  set_time_limit(2m)
  (paper, heading) = each(("gremlin", "Paper 2: Gremlin"), ("archdemon", "Paper 6: Archdemon"))
  tab = open_after_imp("/?paper={paper}&candidate=1")
  expect tab.is_visible(heading) and speaker(tab) != "Agatha Gloomwick" and says_why(tab)
  expect not tab.address().ends_with("candidate=1")
}

test "a link to an unmarked diagram's double opens another candidate, and says why" {
  tab = open_page("/?paper=imp&candidate=1245", sitting: Sitting(811, true))
  expect says_why(tab) and not tab.address().ends_with("candidate=1245")
}

test "a link to an unmarked picture is turned away, though its strokes are in another order" {
  set_time_limit(3m)
  (sitter, paper, double) =
    each((1, "imp", 65841), (21, "imp", 2136), (129, "imp", 3503), (344, "gremlin", 5693))

  tab = open_page("/?finals={sitter}")
  tab.visit("/?paper={paper}&candidate={double}")
  expect says_why(tab) and not tab.address().ends_with("candidate={double}")
}

test "another picture isn't put away, and nor is the same one once it has been marked" {
  tab = open_page("/?finals=1")
  tab.visit("/?paper=imp&candidate=2")
  expect tab.address() == "/?paper=imp&candidate=2" and not says_why(tab)
  tab.click("Resume the finals")
  take_a_look(tab)
  draw(tab, [rough_bar])
  summon(tab)
  tab.visit("/?paper=imp&candidate=65841")
  tab.click("Show the diagram")
  expect tab.address() == "/?paper=imp&candidate=65841" and shows_diagram(tab)
}

test "a marked diagram can be practiced, which leaves the sitting alone" {
  tab = open_after_imp("/?paper=imp&candidate=1")
  expect speaker(tab) == "Agatha Gloomwick" and not says_why(tab)
  take_a_look(tab)
  draw(tab, [rough_bar])
  summon(tab)
  tab.click("Resume the finals")
  expect standing(tab) == at_gremlin and portraits(tab) == ["Agatha Gloomwick Imp · Resit"]
}

test "a diagram that's on show in practice is put away when its sitting begins in another tab" {
  set_time_limit(2m)
  practice = open_exam()
  practice.click("Show the diagram")
  expect shows_diagram(practice)
  _ = open_page("/?finals=1")
  expect not shows_diagram(practice) and says_why(practice)
}

test "a practice tab that missed the start of the sitting doesn't show its diagram" {
  set_time_limit(3m)
  button = each("Show the diagram", "Summon", "Original", "Amend", "Try again")
  tab = open_exam()
  if button != "Show the diagram" {
    take_a_look(tab)
    draw(tab, [rough_bar])
    if button != "Summon" { summon(tab) }
  }

  store_sitting(tab, Sitting(1, false), is_heard: false)
  tab.click(button)
  expect tab.is_visible("Show the diagram") and says_why(tab)
  expect speaker(tab) != "Agatha Gloomwick"
}
