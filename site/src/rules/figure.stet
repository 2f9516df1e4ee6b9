// A figure is all that the examiner sees in a drawing: its shapes, and how each two are related.
import ./relation { Meeting, Relation, converse }
import ./shape { Shape, recognize }
import ./sketch { Sketch }

// Each row of `relations` says how one shape stands to those before it.
pub type Figure { pub readonly shapes: List<Shape>, relations: List<List<Relation>> }
  claim @relations.size == @shapes.size and every i, row in @relations { row.size == i }

pub fn Figure.new(sketch: Sketch) -> Figure {
  shapes = sketch.traces.map(recognize)
  var relations = List<List<Relation>>()
  for i, shape in shapes {
    relations.push(shapes[..i].map(earlier => Meeting(shape, earlier).relation()))
  }

  Figure { shapes, relations }
}

pub fn Figure.relation(self, first: Int, second: Int) -> Relation {
  if first > second { return @relations[first][second] }
  if first < second { converse(@relations[second][first]) } else { :apart }
}

// A link is any relation but being apart.
pub fn Figure.are_linked(self, first: Int, second: Int) -> Bool {
  @relation(first, second) != :apart
}

pub fn Figure.link_count(self) -> Int {
  @relations.sum(row => row.count(relation => relation != :apart))
}
