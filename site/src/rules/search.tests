import ./hands { bar, hook, ring, through }
import ./sketch { Sketch }
import ./stroke { Stroke }

// A sketch sorts strokes by where they begin, so these tests list them from left to right.
fn partners(original: [Stroke], drawn: [Stroke]) -> List<Int?> {
  best_matching(Figure(Sketch(original)), Figure(Sketch(drawn)), 0).partners
}

test "shapes are matched by their relations, even if they've changed places" {
  original = [bar(0, 500, 300, 500), bar(600, 400, 600, 600), ring(500, 500, 300)]
  drawn = [bar(350, 400, 350, 600), bar(700, 500, 1000, 500), ring(500, 500, 300)]
  expect partners(original, drawn) == [1, 0, 2]
}

test "one drawn ring can't stand for two, and takes the nearer" {
  rail = bar(0, 500, 1000, 500)
  original = [rail, ring(200, 500, 100), ring(800, 500, 100)]
  expect partners(original, [rail, ring(750, 500, 100)]) == [0, none, 1]
  expect partners(original, [rail, ring(250, 500, 100)]) == [0, 1, none]
}

test "a bar may stand for a hook, but a smudge stands for nothing" {
  original = [hook(100, 800, 100, 400)]
  expect partners(original, [bar(100, 800, 100, 400)]) == [0]
  expect partners(original, [through([(0, 0), (80, 200), (160, 0), (240, 200)])]) == [none]
  expect partners(original, []) == [none]
}
