import ./geometry { path_of }
import ./hands { bar, hook, ring }
import ./stroke { Stroke }
import ./verdict { Verdict }

const circle = ring(500, 500, 300)

// These stand to the circle as their names say.
const clear_bar = bar(0, 300, 0, 700)
const touching_bar = bar(0, 500, 200, 500)
const crossing_bar = bar(50, 500, 350, 500)
const floating_bar = bar(400, 500, 600, 500)

fn remarks(shown: [Stroke], drawn: [Stroke]) -> List<Text> {
  (original, attempt) = (Drawing(shown), Drawing(drawn))
  Verdict(original, attempt).notes.map(note => remark_on(note, original, attempt))
}

test "a remark says what was drawn, and then what was wanted" {
  expect remarks([circle, touching_bar], [floating_bar, circle])
    == ["Forgive me, but bar A floats inside ring B, when it should just touch it from outside."]
  expect remarks([circle, floating_bar], [circle, clear_bar])
    == ["Forgive me, but bar B is clear of ring A, when it should float inside it."]
  expect remarks([circle, crossing_bar], [circle, touching_bar])
    == ["Forgive me, but bar B touches ring A, when it should cross it."]
  expect remarks([circle, clear_bar], [circle, crossing_bar])
    == ["Forgive me, but bar B crosses ring A, when it should keep clear of it."]
  expect remarks([circle, ring(500, 500, 90)], [circle, ring(200, 500, 90)])
    == ["Forgive me, but ring A crosses ring B, when it should enclose it without touching."]
  expect remarks([circle], [clear_bar, circle])
    == ["Forgive me, but bar A matches nothing in the diagram."]
}

test "the original's shapes are named after the strokes that match them" {
  original = Drawing([crossing_bar, hook(500, 650, 500, 420), circle])
  attempt = Drawing([circle, hook(500, 650, 500, 420)])
  partners = Verdict(original, attempt).marking.matching.partners
  expect partners.map(partner => name_of_partner(attempt, partner))
    == ["missing", "your hook B", "your ring A"]
}

test "each reading describes its own stroke, in whatever order they're drawn" {
  var left: List<Stroke> = [circle, crossing_bar, floating_bar, ring(900, 500, 100)]
  var strokes = List<Stroke>()
  while not left.is_empty() { strokes.push(left.remove(each(0..left.size))) }
  drawing = Drawing(strokes)
  readings = readings_of(drawing)
  [large, crossing, floating, small] = [
    circle,
    crossing_bar,
    floating_bar,
    ring(900, 500, 100),
  ].filter_map(stroke => strokes.find(stroke)) else panic("all four were drawn")
  letters = ["A", "B", "C", "D"]
  expect readings[crossing].name == "bar {letters[crossing]}"
  expect readings[crossing].links == "crosses ring {letters[large]}"
  expect readings[floating].links == "floats inside ring {letters[large]}"
  expect readings[small].links == "touches ring {letters[large]}"
  expect readings[large].links.contains("encloses bar {letters[floating]}")

  // Its label and its corrections are placed by this outline.
  for reading in readings {
    chalk = path_of(strokes[reading.position])
    expect drawing.shapes[reading.shape].outline.all(point => point.distance_from(chalk) < 8.0)
  }
}
