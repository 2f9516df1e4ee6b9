// A figure is all that the examiner sees in a drawing: its shapes, and how each two are related.
import ./relation { Meeting, Relation, converse }
import ./shape { Shape, recognize }
import ./sketch { Sketch }

// Each row of `relations` says how one shape stands to those before it.
pub type Figure { pub readonly shapes: List<Shape>, relations: List<List<Relation>> }
  claim @relations.size == @shapes.size and every i, row in @relations { row.size == i }

pub fn Figure.new(sketch: Sketch) -> Figure {
  claim result.shapes.size == sketch.traces.size
  claim every i, trace in sketch.traces { identical(result.shapes[i], recognize(trace)) }

  shapes = sketch.traces.map(recognize)
  var relations = List<List<Relation>>()
  for i, shape in shapes {
    relations.push(shapes[..i].map(earlier => Meeting(shape, earlier).relation()))
  }

  Figure { shapes, relations }
}

pub fn Figure.relation(self, first: Int, second: Int) -> Relation {
  claim result == @relation_of(first, second)

  if first > second { return @relations[first][second] }
  if first < second { converse(@relations[second][first]) } else { :apart }
}

// The same for claims, in which a shape that isn't there is apart from everything.
pub spec fn Figure.relation_of(self, first: Int, second: Int) -> Relation {
  if 0 <= second < first < @shapes.size { return @relations[first][second] }
  if 0 <= first < second < @shapes.size { converse(@relations[second][first]) } else { :apart }
}

// Two shapes agree about how they're related.
pub proof fn relations_are_mutual(figure: Figure, first: Int, second: Int) {
  claim figure.relation_of(first, second) == converse(figure.relation_of(second, first))
  claim (figure.relation_of(first, second) == :apart)
    == (figure.relation_of(second, first) == :apart)
}

// A link is any relation but being apart.
pub fn Figure.are_linked(self, first: Int, second: Int) -> Bool {
  @relation(first, second) != :apart
}

pub fn Figure.link_count(self) -> Int {
  claim result == @links()

  @relations.sum(row => row.count(relation => relation != :apart))
}

pub spec fn Figure.links(self) -> Int {
  range_list(0, @shapes.size)
    .sum(later => range_list(0, later).count(earlier => @relation_of(later, earlier) != :apart))
}
