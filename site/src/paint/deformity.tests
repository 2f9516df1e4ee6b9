import ../rules/chalkwork { max_strokes }
import ../rules/demon { arrange }
import ../rules/paper { Paper }

// Every site that any drawing could fill: each two shapes may be wrongly related, and each stroke
// may be a stray or of the wrong kind.
fn every_site() -> List<Deformity> {
  shapes = Paper.all.map(paper => paper.shape_count).max() else panic("there are papers")
  relations = shapes * (shapes - 1) / 2
  arrange(
    List.filled(relations + shapes, Feature.horn)
      + List.filled(relations + max_strokes - shapes, Feature.wing)
      + List.filled(shapes, Feature.hole)
  )
}

test "however many deformities there are, no number covers another or leaves the chamber" {
  sites = every_site()
  for i, deformity in sites {
    place = tag_place(deformity)
    expect sites[..i].filter(other => tag_place(other).distance(place) < tag_radius * 2.2) == []
    expect place.x.abs() < 170.0 and -450.0 < place.y < 50.0
  }
}

test "no deformity grows exactly behind another" {
  sites = every_site()
  for i, deformity in sites {
    root = site_of(deformity).root
    expect sites[..i].filter(other => site_of(other).root.distance(root) < 4.0) == []
  }
}
