import test_tabs { css, role, wait }
import ../paint/labels { labels_for }
import ../paint/markup { plan_corrections }
import ../player {
  color_on_slate, drag_through, draw, has_chalk, has_red_chalk, notes, report, rough_bar,
  rough_hook, rough_ring, short_hook, slate, start_drawing, summon,
}
import ../rules/diagram { invent }
import ../rules/drawing { Drawing }
import ../rules/geometry { Point, path_of, spot_at_pixel }
import ../rules/hands { bar, octagon, star, through }

with test_tabs

// Chalk is speckled and some lines are dotted, so red is looked for along a short stretch.
fn stretch_at(x: F64, y: F64) -> List<Point> {
  [-8.0, -4.0, 0.0, 4.0, 8.0, 12.0].map(offset => Point(x + offset, y))
}

test "a rough but true copy gets a distinction" {
  tab = start_drawing()
  expect tab.is_disabled("Summon")
  draw(tab, [rough_hook, rough_bar, rough_ring])
  summon(tab)
  expect report(tab) == "Distinction 5 of 5 marks 4 needed to pass"
  expect tab.has_text(css(".speech"), "Flawless.") and has_red_chalk(tab, stretch_at(922, 82))
  expect tab.count(css(".note")) == 0 and tab.is_visible(css(".praise"))
}

test "one wrong relation is one note, and still a pass" {
  tab = start_drawing()
  draw(tab, [rough_ring, bar(100, 400, 700, 400), rough_hook])
  summon(tab)
  expect report(tab) == "Pass 4 of 5 marks 4 needed to pass"
  expect notes(tab) == [
    "1 A misplaced tail −1 Forgive me, but bar B crosses ring A, when it should touch it from inside.",
  ]
}

test "a missing shape, a wrong one and a smudge each get a note" {
  tab = start_drawing()
  draw(tab, [
    through([(700, 700), (750, 900), (800, 700), (850, 900)]),
    rough_ring,
    bar(400, 500, 400, 800),
  ])
  summon(tab)
  expect report(tab) == "Resit 1 of 5 marks 4 needed to pass"
  expect notes(tab) == [
    "1 A hole −2 Forgive me, but a bar is missing, along with its links.",
    "2 A toadstool −1 If I may, bar C should be a hook.",
    "3 A spare wing −1 I hate to mention it, but I can’t make out smudge A.",
  ]
}

test "trying again shows the same diagram, and then a clean slate" {
  tab = start_drawing()
  draw(tab, [rough_hook])
  summon(tab)
  tab.click("Original")
  tab.click("Try again")
  expect tab.texts(role(:timer)) == ["5"] and has_chalk(tab, 700, 486)
  tab.click("I have it")
  expect not has_chalk(tab, 400, 700) and tab.is_disabled("Undo")
  draw(tab, [rough_ring, rough_bar])
  summon(tab)
  expect tab.texts(css(".note strong")) == ["A hole"]
  expect tab.name_of(slate) == "Your drawing, as the candidate has marked it"
}

test "the demon crosses out a stray, and bridges a gap that should be a crossing" {
  tab = start_drawing()
  draw(tab, [rough_ring, rough_bar, short_hook, bar(850, 200, 850, 600)])
  expect not has_red_chalk(tab, stretch_at(865, 413))
    and not has_red_chalk(tab, stretch_at(418, 723))
  summon(tab)
  expect has_red_chalk(tab, stretch_at(865, 413)) and has_red_chalk(tab, stretch_at(418, 723))
}

test "the demon dots in a missing shape at the size and place of the drawing" {
  tab = start_drawing()

  // These are the original's ring and hook at half size, so its bar belongs along y = 243.
  draw(tab, [octagon(280, 243, 160), through([(218, 304), (118, 404), (85, 395), (87, 354)])])
  summon(tab)
  expect has_red_chalk(tab, stretch_at(200, 243)) and has_red_chalk(tab, stretch_at(380, 243))
}

test "where corrections are crowded, none is chalked over another's number" {
  set_time_limit(2m)
  tab = start_drawing(paper: :archdemon, candidate: 77)

  // The plan below has to be for the very spots that the page gets, so these are whole pixels.
  width = tab.bounding_box(slate).width
  paths = star.map(stroke => path_of(stroke).map(point => {
    Point((point.x * width / 1000.0).round(), (point.y * width / 1000.0).round())
  }))

  for path in paths { drag_through(tab, path) }
  summon(tab)
  original = Drawing(invent(:archdemon, 77))
  attempt = Drawing(paths.map(path => path.map(pixel => spot_at_pixel(pixel, width))))
  verdict = Verdict(original, attempt)
  for correction in plan_corrections(verdict, original, attempt, labels_for(attempt)) {
    for down in [-17.0, 18.0] {
      for across in [-5.0, 0.0, 5.0] {
        place = correction.numeral_place()
        color = color_on_slate(tab, place.x + across, place.y + down)
        expect (color.r, color.g, color.b, color.a) == (185, 46, 32, 255)
      }
    }
  }
}

test "pointing at a note dims the shapes that it isn't about" {
  tab = start_drawing()
  draw(tab, [rough_ring, bar(100, 400, 700, 400), rough_hook])
  summon(tab)
  expect color_on_slate(tab, 400, 700).a > 100
  tab.hover(css(".note"))
  expect color_on_slate(tab, 400, 700).a < 100 and color_on_slate(tab, 400, 400).a > 100
}

test "the original can be compared with the drawing" {
  tab = start_drawing()
  draw(tab, [rough_hook])
  summon(tab)
  tab.click("Original")
  expect has_chalk(tab, 559, 166) and not has_chalk(tab, 350, 850)
  tab.click("Original")
  expect has_chalk(tab, 350, 850)
}
