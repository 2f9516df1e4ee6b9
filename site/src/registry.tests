import json
import test_tabs { BrowserTab, css, role, wait }
import ./player {
  best_degree, controls, draw, has_chalk, open_finals, open_page, portraits, readings, report,
  rough_bar, rough_hook, rough_ring, shows_diagram, standing, store_sitting, store_transcript,
  summon, take_a_look, toasts,
}
import ./rules/hands { bar }
import ./rules/sitting { nearly_over, sitting_after }
import ./rules/stroke { Spot, Stroke }
import ./rules/transcript { copies, transcript_of }

with test_tabs

const second_with_57 = `{"class":"second","marks":57,"out_of":64}`

// Chromium gives a site this many characters, counting the keys.
const quota = 5 * 1024 * 1024

fn leave_room(tab: BrowserTab, room: Int) {
  tab.store(:local, "filler", "")
  used = tab.stored_keys(:local).sum(key => key.size + (tab.stored(:local, key)?.size else 0))
  tab.store(:local, "filler", "x".repeat(quota - used - room))
}

fn make_room(tab: BrowserTab) { tab.store(:local, "filler", none) }

// What a later visit finds: the latest transcript's degree, and the best one.
fn records(tab: BrowserTab) -> (Text?, Text?) {
  tab.visit("/")
  if tab.is_visible("Latest transcript") { tab.click("Latest transcript") }
  (tab.texts(css(".award")).first(), best_degree(tab))
}

const first_with_58: (Text?, Text?) = ("58 of 64 marks First", "Best degree: First, 58 of 64")

test "two tabs share one look and one hand-in, and both go on" {
  set_time_limit(2m)
  (first, second) = (open_finals(), open_page("/?sitting=latest"))
  expect second.is_visible("Show the diagram")
  first.click("Show the diagram")
  expect shows_diagram(first) and not shows_diagram(second)
  expect not second.is_visible("Show the diagram")
  first.click("I have it")
  draw(first, [rough_ring, rough_bar, rough_hook])
  expect readings(second).size == 3
  summon(first)
  expect controls(second) == ["Original", "On to Gremlin"]
  draw(second, [rough_bar])
  second.click("On to Gremlin")
  for tab in [first, second] {
    expect standing(tab) == "Paper 2 of 6: Gremlin, 5 of 5 marks so far"
    expect portraits(tab) == ["Agatha Gloomwick Imp · Distinction"]
  }
}

test "a stroke in one tab ends the look in another, so the diagram can't be traced" {
  set_time_limit(2m)
  (first, second) = (open_finals(), open_page("/?sitting=latest"))
  first.click("Show the diagram")
  first.hide()
  draw(second, [rough_hook])
  first.show()
  expect not shows_diagram(first) and readings(first) == ["Hook A stands alone"]
}

test "a tab that missed the look can't take another" {
  tab = open_finals()
  var looked = Sitting(1, true)
  expect looked.advance(1, :imp, :look)
  store_sitting(tab, looked, is_heard: false)
  tab.click("Show the diagram")
  expect not shows_diagram(tab) and tab.is_visible("Summon")
}

test "a tab that missed the first Summon catches up, whatever it does next" {
  set_time_limit(3m)
  tab = open_finals()
  take_a_look(tab)
  draw(tab, [rough_bar])
  marked = sitting_after(copies([0]))
  store_sitting(tab, marked, is_heard: false)
  tab.click(each("Summon", "Wipe", "Undo"))
  expect report(tab) == "Distinction 5 of 5 marks 4 needed to pass"
  expect portraits(tab) == [] and tab.stored(:local, "sitting") == json.encode(marked)
}

test "a tab that missed the start of a sitting doesn't begin another over it" {
  tab = open_page("/")
  store_sitting(tab, sitting_after(copies([0])), is_heard: false)
  tab.click("Sit the finals")
  expect standing(tab) == "Paper 1 of 6: Imp, 5 of 5 marks so far"
}

test "abandoning spares a sitting that another tab began during the question" {
  tab = open_finals()
  tab.click("Abandon the finals")
  store_sitting(tab, Sitting(2, true), is_heard: false)
  tab.click("Abandon them")
  expect tab.is_visible("Bifrons the Punctual") and tab.is_visible("Abandon the finals")
}

test "abandoning in one tab sends both to practice, and the other asks nothing" {
  set_time_limit(4m)
  (first, second) = (open_finals(), open_page("/?sitting=latest"))
  take_a_look(first)
  draw(first, [rough_bar])
  expect has_chalk(first, 220, 400)
  second.click("Abandon the finals")
  second.click("Abandon them")
  for tab in [first, second] {
    expect tab.is_visible("Paper 1: Imp") and tab.is_visible("Sit the finals")
    expect controls(tab) == ["Show the diagram"]
    expect toasts(tab) == ["The finals have been abandoned, so this is practice."]
  }

  expect first.count(css("dialog")) == 0 and first.browser_messages() == []
  take_a_look(first)
  expect readings(first) == [] and not has_chalk(first, 220, 400)
}

test "a challenge that there's no room for opens practice, and a reload doesn't take it up" {
  set_time_limit(2m)
  tab = open_page("/")
  leave_room(tab, 0)
  tab.visit("/?finals=1")
  expect tab.is_visible("Paper 1: Imp")
  expect tab.texts(role(:alert))
    == ["This browser won’t save the finals, so they have to wait. It may be full."]
  make_room(tab)
  tab.reload()
  expect tab.is_visible("Paper 1: Imp") and tab.is_visible("Sit the finals")
  expect not tab.is_visible(role(:alert))
  tab.visit("/?finals=1")
  expect standing(tab) == "Paper 1 of 6: Imp, No marks yet"
}

test "a look or a hand-in that can't be saved is refused, and isn't used up" {
  set_time_limit(2m)
  tab = open_finals()
  tab.set_storage_full(true)
  tab.click("Show the diagram")
  expect not shows_diagram(tab) and tab.has_text(role(:alert), "won’t save")
  tab.set_storage_full(false)
  take_a_look(tab)
  expect not tab.is_visible(role(:alert))

  tab.set_storage_full(true)
  draw(tab, [rough_ring, rough_bar])
  tab.click("Summon")
  expect readings(tab).size == 2 and portraits(tab) == []
  expect tab.has_text(role(:alert), "won’t save")
  tab.click("Duke")
  tab.click("Keep drawing")
  tab.set_storage_full(false)
  summon(tab)
  tab.reload()
  expect standing(tab) == "Paper 1 of 6: Imp, 3 of 5 marks so far"
}

test "a sitting that can't be read is dropped, and the yearbook and the best degree are kept" {
  set_time_limit(2m)
  tab = open_page("/")
  tab.store(
    :local,
    "yearbook",
    `{"portraits":[{"candidate":1,"paper":"imp","grade":"pass","features":["tail"]}],"passes":["imp"]}`,
  )
  tab.store(
    :local,
    "sitting",
    each(
      "\{\"candidate\": 1, ",
      `{"candidate":1,"is_official":true,"scripts":[],"progress":"marked"}`,
    ),
  )
  tab.store(:local, "best-degree", second_with_57)
  tab.visit("/?sitting=latest")
  expect tab.is_visible("Paper 2: Gremlin") and best_degree(tab) == "Best degree: Second, 57 of 64"
  tab.click("Sit the finals")
  tab.reload()
  expect standing(tab) == "Paper 1 of 6: Imp, No marks yet"
  expect portraits(tab) == ["Agatha Gloomwick Imp · Pass"]
  expect tab.stored(:local, "best-degree") == second_with_57
}

test "a sitting that can't be read is set aside, and no other begins until there's room for that" {
  set_time_limit(2m)
  tab = open_page("/")
  unreadable = "?".repeat(1000)
  tab.store(:local, "sitting", unreadable)
  leave_room(tab, 500)
  tab.reload()
  tab.click("Sit the finals")
  expect tab.has_text(role(:alert), "won’t save") and tab.stored(:local, "sitting") == unreadable
  make_room(tab)
  tab.click("Sit the finals")
  expect standing(tab) == "Paper 1 of 6: Imp, No marks yet"
  expect tab.stored(:local, "sitting.unread") == unreadable
}

test "a transcript that can't be read isn't offered, and the sitting and the best degree are kept" {
  tab = open_page("/", sitting: sitting_after(copies([0])))
  tab.store(:local, "best-degree", second_with_57)
  tab.store(:local, "transcript", "nonsense")
  tab.visit("/?transcript=latest")
  expect tab.is_visible("Paper 1: Imp") and best_degree(tab) == "Best degree: Second, 57 of 64"
  expect not tab.is_visible("Latest transcript")
  tab.click("Resume the finals")
  expect standing(tab) == "Paper 1 of 6: Imp, 5 of 5 marks so far"
}

test "a saved stroke that's only a dot doesn't break the page" {
  dot: Stroke = [Spot { x: 5, y: 5 }]
  tab = open_finals(sitting: sitting_after([[dot]]))
  wait(1s)
  expect standing(tab) == "Paper 1 of 6: Imp, 0 of 5 marks so far"
}

// Candidate 0's papers are worth 66 marks.
test "only a better official degree replaces the best" {
  set_time_limit(4m)
  (extras, candidate, is_official, earned, best) = each<([Int; 6], Candidate, Bool, Str, Str)>(
    ([1, 1, 1, 1, 2, 2], 0, true, "58 of 66 marks Second", "57 of 64"),
    ([2, 3, 0, 0, 0, 0], 1, true, "59 of 64 marks Third", "57 of 64"),
    ([0, 0, 0, 0, 0, 0], 1, false, "64 of 64 marks First", "57 of 64"),
    ([1, 1, 1, 1, 1, 2], 0, true, "59 of 66 marks Second", "59 of 66"),
  )

  tab = open_finals(sitting: nearly_over(extras, candidate: candidate, is_official: is_official))

  // It has to be compared with what's saved, even if this tab hasn't heard of that.
  tab.store(:local, "best-degree", second_with_57, is_heard: false)
  summon(tab)
  tab.click("On to graduation")
  tab.reload()
  expect tab.texts(css(".award")) == [earned] and best_degree(tab) == "Best degree: Second, {best}"
}

test "an abandoned sitting leaves the best degree, and has no transcript" {
  tab = open_finals(sitting: nearly_over([0, 0, 0, 0, 0, 0]))
  tab.store(:local, "best-degree", second_with_57)
  tab.click("Abandon the finals")
  tab.click("Abandon them")
  expect best_degree(tab) == "Best degree: Second, 57 of 64"
  expect not tab.is_visible("Latest transcript")
}

test "a second tab catches up with the sixth Summon, and graduates too" {
  set_time_limit(2m)
  first = open_finals(sitting: nearly_over([1, 1, 1, 1, 1, 1]))
  second = open_page("/?sitting=latest")
  first.click("Summon")
  second.click("On to graduation")
  expect second.texts(css(".award")) == ["58 of 64 marks First"] and portraits(second).size == 1
  expect best_degree(second) == "Best degree: First, 58 of 64"
}

test "with 2,000 characters free, the sixth Summon waits until there's room for its transcript" {
  set_time_limit(2m)
  tab = open_finals(sitting: nearly_over([1, 1, 1, 1, 1, 1]))
  leave_room(tab, 2000)
  tab.click("Summon")
  expect readings(tab).size == 9 and tab.has_text(role(:alert), "won’t save")
  expect best_degree(tab) is none and portraits(tab) == []
  make_room(tab)
  summon(tab)
  expect not tab.is_visible(role(:alert)) and records(tab) == first_with_58
}

// The room grows in small steps, so that each thing to be saved is in turn the one that won't fit.
test "however much room there is, the sixth Summon keeps all of its records or changes nothing" {
  set_time_limit(4m)
  tab = open_finals(sitting: nearly_over([1, 1, 1, 1, 1, 0]))
  earlier = [1, 2, 1, 1, 1, 1]
  has_earlier = each(false, true)
  if has_earlier {
    store_transcript(tab, earlier)
    tab.store(:local, "best-degree", second_with_57)
  }

  // This stroke can't be saved, so the sitting has to grow when it's handed in.
  leave_room(tab, 0)
  draw(tab, [bar(60, 15, 60, 75)])

  keys = ["sitting", "transcript", "best-degree", "yearbook"]
  before = keys.map(key => tab.stored(:local, key))
  least = if has_earlier { 0 } else { json.encode(transcript_of(earlier)).size - 100 }
  for room in least..least + 400 by 20 {
    leave_room(tab, room)
    tab.click("Summon")
    if not tab.is_visible("Summon") { break }
    expect tab.has_text(role(:alert), "won’t save")
    expect keys.map(key => tab.stored(:local, key)) == before
  }

  expect records(tab) == first_with_58
}

test "a finished sitting that was saved without its transcript has one, and keeps it" {
  set_time_limit(2m)
  tab = open_page("/", sitting: sitting_after(copies([1, 1, 1, 1, 1, 1])))
  leave_room(tab, 2000)
  expect records(tab).0 == first_with_58.0
  tab.click("Sit the finals")
  expect standing(tab) == "" and tab.has_text(role(:alert), "won’t save")
  make_room(tab)
  tab.click("Sit the finals")
  expect standing(tab) == "Paper 1 of 6: Imp, No marks yet" and records(tab) == first_with_58
}

test "a tab that had no room to begin the finals still puts another tab's diagram away" {
  set_time_limit(3m)
  tab = open_page("/?paper=imp&candidate=1")
  leave_room(tab, each(0, 30))
  tab.click("Sit the finals")
  expect tab.has_text(role(:alert), "won’t save")
  make_room(tab)
  _ = open_page("/?finals=1")
  tab.click("Show the diagram")
  expect tab.address() != "/?paper=imp&candidate=1" and tab.is_visible("Resume the finals")
}
