// What's chalked on the slate before an exam, to teach the three shapes and the three links.
import ../rules/drawing { Drawing }
import ../rules/geometry { Point }
import ../rules/shape { Shape }
import ../rules/stencil { bar, hook, ring, stroke_along }
import ./chalk { chalk_drawing, faint_chalk, white_chalk }
import ./pen { Pen, write }

pub fn paint_lesson(pen: Pen) {
  write(pen, "Three shapes, one stroke each", Point(500, 85), 50, white_chalk)
  example(pen, "ring", Point(200, 255), [ring(Point(0, 0), 85)])
  example(pen, "bar", Point(500, 255), [bar(Point(-70, 80), Point(70, -80))])
  example(pen, "hook", Point(800, 255), [hook(Point(45, -85), Point(45, 40), :clockwise)])

  write(pen, "Three links to look out for", Point(500, 555), 50, white_chalk)
  example(pen, "touches", Point(200, 730), [
    ring(Point(-40, 0), 68), bar(Point(28, 0), Point(125, 0)),
  ])
  example(pen, "crosses", Point(500, 730), [
    bar(Point(-85, -25), Point(105, -25)),
    hook(Point(35, -90), Point(35, 45), :clockwise),
  ])
  example(pen, "inside", Point(800, 730), [ring(Point(0, 0), 90), ring(Point(0, 0), 36)])
}

fn example(pen: Pen, caption: Str, center: Point, shapes: [Shape]) {
  placed = shapes.map(shape => shape.moved(point => point.plus(center)))
  chalk_drawing(pen, Drawing(placed.map(shape => stroke_along(shape.outline))))
  write(pen, caption, center.plus(Point(0, 145)), 40, faint_chalk)
}
