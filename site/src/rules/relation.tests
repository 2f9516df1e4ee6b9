import ./figure { Figure }
import ./hands { bar, hook, ring, through }
import ./shape { recognize }
import ./sketch { Sketch, traces_of }
import ./stroke { Stroke }

// Also checks that the answer is the same from the other side.
fn relate(first: Stroke, second: Stroke) -> Relation {
  shapes = traces_of([first, second]).map(recognize)
  relation = Meeting(shapes[0], shapes[1]).relation()
  expect Meeting(shapes[1], shapes[0]).relation() == converse(relation)
  relation
}

test "a bar that falls just short of another, or just overshoots it, touches it" {
  level = bar(100, 500, 900, 500)
  expect relate(bar(500, 100, 500, 400), level) == :apart
  expect relate(bar(500, 100, 500, each(475.0, 500.0, 525.0)), level) == :touches
  expect relate(bar(500, 100, 500, 600), level) == :crosses
}

test "bars that meet at a corner or end to end touch" {
  expect relate(bar(100, 500, 510, 500), bar(500, 490, 500, 900)) == :touches
  expect relate(bar(100, 500, 500, 500), bar(500, 500, 900, 500)) == :touches
}

test "bars that lie far apart on one diagonal don't touch" {
  start = F64(each(0..40))
  expect relate(bar(start, 951.0 - start, 447, 504), bar(763, 188, 590, 361)) == :apart
}

test "a bar and a ring" {
  circle = ring(500, 500, 300)
  expect relate(bar(400, 500, 600, 500), circle) == :inside
  expect relate(bar(500, 500, each(785.0, 800.0, 815.0), 500), circle) == :touches_inside
  expect relate(bar(200, 500, 800, 500), circle) == :touches_inside
  expect relate(bar(500, 500, 900, 500), circle) == :crosses
  expect relate(bar(100, 500, 900, 500), circle) == :crosses
  expect relate(bar(790, 500, 1000, 500), circle) == :touches
  expect relate(bar(300, 210, 700, 210), circle) == :touches
  expect relate(bar(300, 100, 700, 100), circle) == :apart
}

test "a small ring that slides out of a large one" {
  large = ring(350, 500, 300)
  expect [350.0, 550.0, 650.0, 750.0, 890.0].map(x => relate(ring(x, 500, 100), large))
    == [:inside, :touches_inside, :crosses, :touches, :apart]
  expect relate(large, ring(350, 500, 100)) == :encloses
  expect relate(large, ring(550, 500, 100)) == :touches_enclosed
}

test "a hook whose crook only grazes a bar touches it" {
  crook = hook(500, 800, 500, 400)
  expect relate(crook, bar(300, 362, 800, 362)) == :touches
  expect relate(crook, bar(300, 600, 800, 600)) == :crosses
}

test "two shapes that each just overshoot the other touch, unless they also cross" {
  // The hook's tip comes down on the bar, and the bar's end runs into the hook's shank.
  crook = through([(200, 900), (200, 200), (500, 200), (500, each(495.0, 505.0))])
  expect relate(bar(each(205.0, 195.0), 500, 900, 500), crook) == :touches
  expect relate(bar(50, 500, 900, 500), crook) == :crosses
}

test "a bar crosses what it goes right through, however thin that is" {
  thin = each(
    through([(500, 100), (500, 900), (508, 105)]),
    through([(450, 200), (450, 700), (500, 740), (550, 700), (550, 200)]),
    through([(450, 200), (450, 800), (560, 800), (560, 200), (450, 200)]),
    ring(512, 500, 18),
  )
  expect relate(bar(0, 500, 1000, 500), thin) == :crosses
}

test "two bars that make a narrow X cross" {
  expect relate(bar(100, 430, 900, 570), bar(100, 500, 900, 500)) == :crosses
}

test "only a ring can enclose" {
  expect relate(ring(548, 400, 15), hook(500, 800, 500, 400)) == :apart
}

test "a figure gives each relation from either side, and counts its links" {
  figure = Figure(Sketch([bar(0, 500, 300, 500), bar(450, 500, 600, 500), ring(500, 500, 300)]))
  expect figure.shapes.map(shape => shape.kind) == [:bar, :bar, :ring]
  expect figure.relation(1, 2) == :inside and figure.relation(2, 1) == :encloses
  expect figure.relation(0, 2) == :crosses and figure.relation(0, 1) == :apart
  expect figure.link_count() == 2
}
