import test_tabs { BrowserTab, TestColor, css, role, wait }
import ./player {
  color_on_slate, draw, has_chalk, open_exam, readings, rough_bar, rough_hook, rough_ring, slate,
  start_drawing, summon,
}
import ./rules/hands { bar, octagon, through }

with test_tabs

// Chalk is speckled, so this takes the strongest of a few pixels.
fn chalk_near(tab: BrowserTab, x: F64, y: F64) -> TestColor {
  colors = [-2.0, 0.0, 2.0].map(offset => color_on_slate(tab, x, y + offset))
  colors.max_by(color => color.a) else panic("there are three")
}

test "each stroke is chalked and named, with its links" {
  tab = start_drawing()
  draw(tab, [
    rough_hook,
    rough_ring,
    rough_bar,
    through([(700, 700), (750, 900), (800, 700), (850, 900)]),
  ])
  expect readings(tab) == [
    "Hook A crosses ring B",
    "Ring B crosses hook A, encloses and touches bar C",
    "Bar C touches ring B from inside",
    "Smudge D isn’t a ring, a bar or a hook",
  ]
  expect tab.is_visible("You’ve drawn 4. The diagram had 3 shapes.")
  expect has_chalk(tab, 400, 700) and not has_chalk(tab, 900, 200)
}

test "a stroke that's redone keeps its letter, and Undo brings the old one back" {
  tab = start_drawing()
  draw(tab, [bar(800, 200, 800, 600), rough_ring])
  tab.click("Redo bar A")
  expect readings(tab)[0] == "Bar A will be replaced by your next stroke"
  draw(tab, [rough_hook])
  expect readings(tab) == ["Hook A crosses ring B", "Ring B crosses hook A"]
  expect not has_chalk(tab, 800, 300)
  tab.click("Undo")
  expect readings(tab) == ["Bar A stands alone", "Ring B stands alone"] and has_chalk(tab, 800, 300)
}

// The examiner sorts these as B, C, A, so a stroke's position can't be mistaken for its shape's.
test "Redo dims and replaces its own stroke, and Rub out removes its own" {
  tab = start_drawing()
  draw(tab, [bar(800, 200, 800, 600), octagon(150, 200, 100), rough_hook])
  (on_bar, on_ring, on_hook) =
    (chalk_near(tab, 800, 300), chalk_near(tab, 250, 200), chalk_near(tab, 400, 700))
  expect on_bar.r > on_bar.g and on_ring.b > on_ring.g and on_hook.g > max(on_hook.r, on_hook.b)

  places = [(800.0, 300.0), (250.0, 200.0), (400.0, 700.0)]
  for position, name in reverse ["bar A", "ring B", "hook C"] {
    tab.click("Redo {name}")
    for i, (x, y) in places { expect (chalk_near(tab, x, y).a < 100) == (i == position) }
  }

  draw(tab, [bar(950, 500, 950, 900)])
  expect places.map(((x, y)) => has_chalk(tab, x, y)) == [false, true, true]
  tab.click("Rub out ring B")
  expect places.map(((x, y)) => has_chalk(tab, x, y)) == [false, false, true]
  expect readings(tab) == ["Bar A stands alone", "Hook B stands alone"]
}

test "a redo is called off by pressing it again, or by any other change" {
  set_time_limit(2m)
  tab = start_drawing()
  draw(tab, [bar(100, 100, 100, 300), bar(900, 100, 900, 300)])
  tab.click("Redo bar B")
  (button, left) = each(("Redo bar B", 2), ("Rub out bar A", 1), ("Undo", 1), ("Wipe", 0))
  tab.click(button)
  draw(tab, [rough_hook])
  expect readings(tab).size == left + 1
}

test "rubbing out and wiping can be undone" {
  tab = start_drawing()
  expect tab.is_disabled("Undo") and tab.is_disabled("Wipe")
  draw(tab, [rough_hook, rough_bar])
  tab.click("Rub out hook A")
  expect readings(tab) == ["Bar A stands alone"]
  tab.click("Wipe")
  expect readings(tab) == []
  tab.click("Undo")
  tab.click("Undo")
  expect readings(tab) == ["Hook A stands alone", "Bar B stands alone"]
}

test "a double click rubs out one bar, and not the bar that takes its row" {
  tab = start_drawing()
  draw(tab, [bar(100, 100, 100, 300), bar(900, 100, 900, 300)])
  tab.double_click("Rub out bar A")
  expect readings(tab) == ["Bar A stands alone"] and has_chalk(tab, 900, 200)
}

test "a double click on any row's Rub out leaves all the other strokes" {
  set_time_limit(2m)
  columns = [100.0, 500.0, 900.0]
  tab = start_drawing()
  draw(tab, columns.map(x => bar(x, 100, x, 300)))
  (position, letter) = each((1, "B"), (2, "C"))
  tab.double_click("Rub out bar {letter}")
  for i, x in columns { expect has_chalk(tab, x, 200) == (i != position) }
}

test "the diagram can't be traced, and a tap leaves no mark" {
  tab = open_exam()
  tab.click("Show the diagram")
  draw(tab, [rough_bar])
  tab.click("I have it")
  draw(tab, [bar(500, 500, 503, 502)])
  expect readings(tab) == []
}

test "a second finger is ignored, and an interrupted stroke is dropped" {
  tab = start_drawing()
  tab.finger_down(slate, 50, 200)
  tab.finger_down(slate, 400, 400, finger: 2)
  tab.finger_move(slate, 300, 450, finger: 2)
  tab.finger_up(finger: 2)
  tab.finger_move(slate, 300, 200)
  tab.finger_up()
  tab.finger_down(slate, 100, 100)
  tab.finger_move(slate, 100, 400)
  expect tab.color_at(css("#in-hand"), 100, 350).a > 0
  tab.cancel_touch()
  expect readings(tab) == ["Bar A stands alone"] and tab.color_at(slate, 100, 350).a == 0
  expect tab.color_at(css("#in-hand"), 100, 350).a == 0
}

// A test has no pen, so the mouse stands in for it.
test "a palm that lands first doesn't stop a pen from drawing" {
  tab = start_drawing()
  tab.finger_down(slate, 400, 450)
  draw(tab, [rough_hook])
  tab.finger_up()
  expect readings(tab) == ["Hook A stands alone"]
}

test "whenever a palm lands and lifts during a pen's stroke, only that stroke is drawn" {
  set_time_limit(3m)
  tab = start_drawing()

  // These count the steps that the pen has taken, of pressing, moving and lifting.
  lands = each(0..3)
  lifts = each(max(lands, 1)..4)
  tab.point_at(slate, 50, 100)
  for step in 0..4 {
    if step == lands {
      tab.finger_down(slate, 400, 450)
      tab.finger_move(slate, 450, 400)
    }

    if step == lifts { tab.finger_up() }
    match step {
      0 => tab.pointer_down()
      1 => tab.point_at(slate, 300, 100)
      2 => tab.pointer_up()
      else => {}
    }
  }

  expect readings(tab) == ["Bar A stands alone"] and tab.color_at(slate, 200, 100).a > 0
}

test "the chalk runs out after twelve strokes, but one can still be redone" {
  tab = start_drawing()
  draw(tab, List.filled_by(13, i => bar(50.0 + F64(i) * 70.0, 100, 50.0 + F64(i) * 70.0, 300)))
  expect readings(tab).size == 12 and tab.is_visible(role(:alert))
  tab.click("Redo bar L")
  draw(tab, [rough_hook])
  expect readings(tab).last() == "Hook L stands alone"
}

test "Escape gives up a stroke, and Ctrl+Z undoes one until the drawing is handed in" {
  tab = start_drawing()
  draw(tab, [rough_hook, rough_bar])
  tab.press("ctrl+z")
  tab.point_at(slate, 50, 50)
  tab.pointer_down()
  tab.point_at(slate, 300, 50)
  tab.press("escape")
  tab.pointer_up()
  expect readings(tab) == ["Hook A stands alone"]
  summon(tab)
  tab.press("ctrl+z")
  draw(tab, [bar(100, 980, 900, 980)])
  expect has_chalk(tab, 400, 700) and not has_chalk(tab, 120, 980)
}

test "a dot marks each end of a bar that touches a ring, and not a crossing" {
  tab = start_drawing()
  draw(tab, [rough_ring, rough_bar, rough_hook])

  // These places are in a dot's halo, and just beyond the dust of any line.
  expect has_chalk(tab, 187, 400) and has_chalk(tab, 613, 395) and not has_chalk(tab, 413, 610)
}
