// Plans the demon's corrections, and draws them in red chalk.
import math { tau }
import ../rules/drawing { Drawing }
import ../rules/geometry { Point, in_even_steps }
import ../rules/matching { Matching }
import ../rules/mistake { Mistake }
import ../rules/relation { Relation }
import ../rules/verdict { Verdict }
import ./chalk { chalk_line }
import ./ghost { where_it_belongs }
import ./labels { Clutter, Label }
import ./pen { Pen, dashed_line, disc, line, write }

pub const red_chalk = "#ff7d6e"

// With more corrections than this there's only room for their numbers.
const most_with_words = 5

// The lines of one correction, and a few words to write near one of the anchors.
data Marks {
  solid: List<List<Point>> = [],
  dotted: List<Point> = [],
  anchors: List<Point>,
  words: Text,
}

pub type Correction { number: Int, marks: Marks, center: Point }

// `labels` are the names that are written by the attempt's shapes, which no correction may cover.
pub fn plan_corrections(
  verdict: Verdict,
  original: Drawing,
  attempt: Drawing,
  labels: [Label],
) -> List<Correction> {
  var all_marks =
    verdict.notes.map(note => marks_for(note.mistake, verdict.marking.matching, original, attempt))
  if all_marks.size > most_with_words {
    for edit marks in all_marks { marks.words.clear() }
  }

  var clutter = Clutter(attempt)
  clutter.add_labels(labels)
  for marks in all_marks { clutter.add(marks.solid.flatten() + marks.dotted) }

  var corrections = List<Correction>()
  for i, marks in all_marks {
    center =
      clutter.place(marks.anchors, half_width_of(marks.words) + 24.0, [44.0, 90.0, 150.0, 220.0])
    corrections.push(Correction { number: verdict.notes[i].number, marks, center })
  }

  corrections
}

pub fn Correction.paint_marks(self, pen: Pen) {
  for path in @marks.solid { chalk_line(pen, path, red_chalk, width: 6.0) }
  dashed_line(pen, @marks.dotted, red_chalk, 5)
  write(pen, @marks.words, @center.plus(Point(24, 0)), 34, red_chalk)
  @paint_leader(pen)
}

pub fn Correction.paint_number(self, pen: Pen) { numeral(pen, @number, @numeral_place(), 21) }

pub fn Correction.numeral_place(self) -> Point {
  @center.minus(Point(half_width_of(@marks.words) * 1.1, 0))
}

// A thin line leads back from a number that had to stand far off.
fn Correction.paint_leader(self, pen: Pen) {
  target = @center.nearest_on(@marks.anchors)
  start = target.nearest_on([@numeral_place(), @center.plus(Point(half_width_of(@marks.words), 0))])
  if start.distance(target) > 60.0 {
    line(pen, [start.step(start.heading(target), 24), target], red_chalk, 2)
  }
}

// With nothing to correct, the demon leaves a tick in the corner.
pub fn paint_approval(pen: Pen) {
  chalk_line(pen, [Point(850, 85), Point(885, 130), Point(960, 35)], red_chalk)
  write(pen, "lovely!", Point(895, 170), 42, red_chalk)
}

pub fn numeral(pen: Pen, number: Int, center: Point, radius: F64) {
  disc(pen, center, radius * 1.1, "#ffe9df")
  disc(pen, center, radius, "#b92e20")
  write(pen, "{number}", center.plus(Point(0, radius * 0.08)), radius * 1.4, "white", style: "bold")
}

fn half_width_of(words: Str) -> F64 { F64(words.size) * 7.2 }

fn marks_for(mistake: Mistake, matching: Matching, original: Drawing, attempt: Drawing) -> Marks {
  match mistake {
    :missing(shape) => {
      dotted = where_it_belongs(shape, matching, original, attempt)
      Marks { anchors: dotted, dotted, words: "a {original.kind(shape).name}, please" }
    }
    :stray(shape) => {
      outline = attempt.shapes[shape].outline
      solid = cross_at(outline[outline.size / 2])
      Marks { anchors: solid.flatten(), solid, words: "no, thank you" }
    }
    :wrong_kind(pair) => {
      outline = attempt.shapes[pair.drawn].outline
      circled(outline[outline.size / 2], "a {original.kind(pair.original).name}, surely?")
    }
    :wrong_relation(first, second, wanted, _) => {
      (from, to) = attempt.meeting(first.drawn, second.drawn).nearest
      if from.distance(to) < 60.0 {
        circled(from.toward(to, 0.5), plea(wanted))
      } else {
        bridged(from, to, plea(wanted))
      }
    }
  }
}

table plea(wanted: Relation) -> Str {
  :apart                               => "apart, please"
  :touches                             => "touch, please"
  :crosses                             => "cross, please"
  :inside or :encloses                 => "well inside, please"
  :touches_inside or :touches_enclosed => "touch inside, please"
}

fn circled(place: Point, words: Str) -> Marks {
  path = loop_round(place, 46)
  Marks { solid: [path], anchors: path, words }
}

fn bridged(from: Point, to: Point, words: Str) -> Marks {
  dotted = in_even_steps([from, to], 8)
  Marks { solid: [loop_round(from, 18), loop_round(to, 18)], anchors: dotted, dotted, words }
}

// A quick loop that doesn't quite meet itself, as a teacher would draw it.
fn loop_round(center: Point, radius: F64) -> List<Point> {
  List.filled_by(28, i => center.step(F64(i) * tau / 24.0 - 2.0, radius * (0.88 + F64(i) * 0.01)))
}

fn cross_at(center: Point) -> List<List<Point>> {
  [0.7, 2.3].map(heading => [center.step(heading, 40), center.step(heading, -40)].list())
}
