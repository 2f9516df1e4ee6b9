// Chalk strokes, and the frame that fits round them. These are whole numbers, so that moving or
// enlarging a drawing is exact, and can be proved to change nothing.

// The slate is this many units across. Points, outlines and painting are in these.
pub const slate_size = 1000

// Spots are in steps of a grid that's far finer than any pointer, so that rounding to it is slight.
pub const steps_per_unit = 1000
pub const grid_size = slate_size * steps_per_unit

pub type Coordinate = Int where 0 <= it <= grid_size
pub type Offset = Int where -grid_size <= it <= grid_size

pub data Spot { x: Coordinate, y: Coordinate }
pub Spot is Ordered

// The spots that the chalk passed through, from pressing it down to lifting it.
pub type Stroke = List<Spot> where it.size > 0

pub data Frame { left: Coordinate, top: Coordinate, right: Coordinate, bottom: Coordinate }

pub fn Frame.at(spot: Spot) -> Frame {
  Frame { left: spot.x, top: spot.y, right: spot.x, bottom: spot.y }
}

// The smallest frame that holds a stroke.
pub fn Frame.around(stroke: [Spot]) -> Frame { Frame.joining(stroke.map(spot => Frame.at(spot))) }

// The smallest frame that holds all of these.
pub fn Frame.joining(frames: [Frame]) -> Frame {
  Frame {
    left: least(frames.map(frame => frame.left)),
    top: least(frames.map(frame => frame.top)),
    right: greatest(frames.map(frame => frame.right)),
    bottom: greatest(frames.map(frame => frame.bottom)),
  }
}

pub fn least(values: [Coordinate]) -> Coordinate { values.min() else 0 }
pub fn greatest(values: [Coordinate]) -> Coordinate { values.max() else 0 }

// The length of the longer side.
pub fn Frame.span(self) -> Offset { max(@right - @left, @bottom - @top) }

// Where the stroke would be if this frame were enlarged to fill the slate.
pub fn Frame.enlarge(self, stroke: [Spot]) -> Stroke {
  stroke.map(spot => Spot {
    x: stretch(spot.x - @left, @span()),
    y: stretch(spot.y - @top, @span()),
  })
}

pub fn stretch(offset: Offset, span: Offset) -> Coordinate {
  if offset <= 0 { return 0 }
  if offset >= span { return grid_size }
  offset * grid_size / span
}
