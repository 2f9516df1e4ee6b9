import ./geometry { length_of, path_of }
import ./transcript { copies, copy_of }

// A sitting that has just handed in the last of these scripts.
pub fn sitting_after(
  scripts: [Script],
  candidate: Candidate = 1,
  is_official: Bool = true,
) -> Sitting {
  var sitting = Sitting(candidate, is_official)
  for i, script in scripts {
    if i > 0 { expect sitting.advance(candidate, Paper.all[i - 1], :go_on) }
    expect sitting.advance(candidate, Paper.all[i], :look)
    expect sitting.advance(candidate, Paper.all[i], :hand_in(script))
  }

  sitting
}

// A sitting that only needs its sixth Summon. Each paper has this many strays.
pub fn nearly_over(extras: [Int], candidate: Candidate = 1, is_official: Bool = true) -> Sitting {
  scripts = copies(extras, candidate: candidate)
  var sitting = sitting_after(scripts[..5], candidate: candidate, is_official: is_official)
  expect sitting.advance(candidate, :duke, :go_on) and sitting.advance(candidate, :archdemon, :look)
  expect sitting.advance(candidate, :archdemon, :chalk(scripts[5]))
  sitting
}

test "a paper has one look and one hand-in, and then leads to the next" {
  (first_try, second_try) = (copy_of(:imp, extras: 1), copy_of(:imp))
  var sitting = Sitting(1, true)
  expect not sitting.advance(1, :imp, :hand_in(first_try))
  expect not sitting.advance(2, :imp, :look) and not sitting.advance(1, :gremlin, :look)
  expect sitting.advance(1, :imp, :look) and not sitting.advance(1, :imp, :look)
  expect sitting.advance(1, :imp, :chalk(second_try)) and sitting.slate() == second_try
  expect sitting.advance(1, :imp, :hand_in(first_try))
  expect not sitting.advance(1, :imp, :hand_in(second_try))
  expect not sitting.advance(1, :imp, :chalk(second_try))
  expect sitting.paper() == :imp and sitting.slate() == first_try
  expect sitting.advance(1, :imp, :go_on) and not sitting.advance(1, :imp, :go_on)
  expect sitting.paper() == :gremlin and sitting.slate() == []
}

test "the sixth hand-in ends the sitting" {
  expect sitting_after(copies([0, 0, 0, 0, 0])).transcript() is none
  var sitting = sitting_after(copies([0, 0, 0, 0, 0, 0]))
  expect sitting.is_over() and sitting.transcript()?.scripts == sitting.scripts
  expect not sitting.advance(1, :archdemon, :go_on)
}

test "a diagram is secret until it's marked, whoever else has it" {
  sitting = sitting_after(copies([0]))
  expect Paper.all.filter(paper => not sitting.keeps_secret(1, paper)) == [:imp]
  expect not sitting.keeps_secret(2, :gremlin)
  expect Sitting(811, true).keeps_secret(1245, :imp)
  expect not Sitting(811, true).keeps_secret(1245, :gremlin)
}

// Whether all of one diagram's chalk is on top of the other's, as near as a screen can show.
fn lies_on(upper: [Stroke], lower: [Stroke]) -> Bool {
  lines = lower.map(stroke => path_of(stroke))
  upper.all(
    stroke => path_of(stroke).all(point => lines.any(line => point.distance_from(line) < 1.5))
  )
}

// Diagrams whose lines have the same lengths are often one picture, or turned or mirrored copies.
test "among lookalikes, a diagram is secret just if it shows the same shapes in the same places" {
  set_time_limit(2m)
  var lookalikes = Map<List<Int>, List<Candidate>>(), same = 0, different = 0
  for candidate in 0..2500 {
    shown = invent(:imp, candidate)
    lengths = shown.map(stroke => length_of(path_of(stroke)).round().to_int_clamped()).sorted()
    edit earlier = lookalikes.get_or_insert(lengths, [])
    for sitter in earlier {
      due = invent(:imp, sitter)
      is_same = lies_on(shown, due) and lies_on(due, shown)
      expect Sitting(sitter, true).keeps_secret(candidate, :imp) == is_same
      if is_same { same += 1 } else { different += 1 }
    }

    earlier.push(candidate)
  }

  expect same >= 5 and different >= 100
}

test "a sitting reads back exactly as it was saved" (sitting: Sitting) {
  expect json.try_decode<Sitting>(json.encode(sitting)) == sitting
}

fn is_readable(scripts: Str, progress: Str, candidate: Int = 1) -> Bool {
  saved = `{"candidate":`
    + "{candidate}"
    + `,"is_official":true,"scripts":[`
    + scripts
    + `],"progress":`
    + progress
    + `}`
  json.try_decode<Sitting>(saved) is not none
}

test "a sitting that couldn't have been played can't be read" {
  stroke = `[{"x":0,"y":0},{"x":90000,"y":0}]`
  script = "[{stroke}]"
  expect is_readable(script, `"marked"`) and is_readable(script, `{"drawing":[]}`)
  expect not is_readable(script, `"marked"`, candidate: 100_000)
  expect not is_readable("", `"marked"`)
  expect not is_readable(List.filled(6, script).join(","), `"waiting"`)
  expect not is_readable(List.filled(7, script).join(","), `"marked"`)
  expect not is_readable("[{List.filled(13, stroke).join(",")}]", `"marked"`)
  expect not is_readable("[[]]", `"marked"`)
}
