// Makes lines look like chalk.
import browser
import random
import ../rules/drawing { Drawing }
import ../rules/geometry { Point, in_even_steps, length_of, path_of }
import ../rules/shape { Kind }
import ./labels { Label }
import ./pen { Pen, dashed_line, disc, isolated, line, write }

pub const white_chalk = "#f3efe4"
pub const faint_chalk = "#a9b3b0"

pub table chalk_for(kind: Kind) -> Literal {
  :ring   => "#a9d8ff"
  :bar    => "#ffe699"
  :hook   => "#b2f0c0"
  :smudge => "#b3aebb"
}

pub fn chalk_line(pen: Pen, path: [Point], color: Str, width: F64 = 8.5) {
  isolated(pen, () => {
    strength = pen.global_alpha
    pen.global_alpha = strength * 0.07
    line(pen, path, color, width * 2.6)
    pen.global_alpha = strength
    line(pen, path, color, width)
    roughen(pen, path)
  })
}

// Lets the slate show through in specks. They're the same each time, so that chalk doesn't shimmer.
fn roughen(pen: Pen, path: [Point]) {
  var rng = random.new(1)
  pen.global_composite_operation = :destination_out
  pen.global_alpha = 0.75
  pen.begin_path()
  for i in 1..path.size {
    specks = (path[i - 1].distance(path[i]) * 0.6 + rng.float()).to_int_clamped()
    for _ in 0..specks {
      place = path[i - 1].toward(path[i], rng.float())
      size = 1.2 + rng.float() * 1.8
      pen.rect(place.x + rng.float() * 10.0 - 6.0, place.y + rng.float() * 10.0 - 6.0, size, size)
    }
  }

  pen.fill()
}

// Draws one shape in the color of its kind. A ring that was left open is shown closed.
pub fn chalk_shape(pen: Pen, drawing: Drawing, shape: Int) {
  color = chalk_for(drawing.kind(shape))
  if drawing.kind(shape) == :ring {
    dashed_line(pen, drawing.shapes[shape].outline.last_items(2), color, 3)
  }

  chalk_line(pen, path_of(drawing.strokes[drawing.sources[shape]]), color)
}

pub fn chalk_touches(pen: Pen, points: [Point]) {
  for point in points {
    disc(pen, point, 19, "#ffffff22")
    disc(pen, point, 11, white_chalk)
  }
}

pub fn chalk_drawing(pen: Pen, drawing: Drawing) {
  for shape in 0..drawing.shapes.size { chalk_shape(pen, drawing, shape) }
  chalk_touches(pen, drawing.touch_points)
}

// Draws each shape with its label, faintly if it's one that `is_faint` picks.
pub fn chalk_labeled(pen: Pen, drawing: Drawing, labels: [Label], is_faint: fn(Int) -> Bool) {
  for shape, label in labels {
    isolated(pen, () => {
      if is_faint(shape) { pen.global_alpha = 0.25 }
      chalk_shape(pen, drawing, shape)
      write(pen, label.words, label.center, 34, chalk_for(drawing.kind(shape)))
    })
  }

  chalk_touches(pen, drawing.touch_points)
}
