import ./hands { through }

test "a sketch fills the slate without being squashed, and is sorted" {
  upright = through([(300, 500), (300, 550)])
  level = through([(100, 500), (200, 500)])
  expect Sketch([upright, level]).traces == [
    Trace { placed: through([(0, 0), (500, 0)]), alone: through([(0, 0), (1000, 0)]) },
    Trace { placed: through([(1000, 0), (1000, 250)]), alone: through([(0, 0), (0, 1000)]) },
  ]
}

test "an empty slate and a single dot have sketches too" {
  expect Sketch([]).traces.is_empty()
  expect Sketch([through([(7, 9)])]).traces[0].placed == through([(0, 0)])
}
