// What each mistake does to the demon that arrives.
import ./mistake { Mistake }
import ./relation { Relation }

pub type Zone = head | flank | belly

pub table Feature | zone: Zone | title: Str          | cause: Str {
  horn            | :head      | "An extra horn"     | "Missed crossing"
  tail            | :flank     | "A misplaced tail"  | "Missed touch"
  eye             | :head      | "An eye on a stalk" | "Missed enclosure"
  tentacle        | :flank     | "A tentacle"        | "Unwanted link"
  toadstool       | :head      | "A toadstool"       | "Wrong shape"
  wing            | :flank     | "A spare wing"      | "Extra shape"
  hole            | :belly     | "A hole"            | "Missing shape"
}

// Each zone has a row of numbered sites where something can grow.
pub data Deformity { feature: Feature, site: Int }

pub fn deformities_from(mistakes: [Mistake]) -> List<Deformity> {
  // Every deformity corresponds to one listed mistake, and every mistake to one deformity.
  claim result.size == mistakes.size
  claim every i, mistake in mistakes { result[i].feature == feature_for(mistake) }

  arrange(mistakes.map(feature_for))
}

pub fn arrange(features: [Feature]) -> List<Deformity> {
  claim result.size == features.size
    and every i, feature in features { result[i].feature == feature }

  // No two grow from the same site, where they'd look like one.
  claim every later in 0..result.size {
    every earlier in 0..later {
      result[earlier].feature.zone != result[later].feature.zone
        or result[earlier].site < result[later].site
    }
  }

  var deformities = List<Deformity>(), sites_taken = [0, 0, 0]
  for feature in features {
    invariant every grown in deformities { grown.site < sites_taken[Int(grown.feature.zone)] }

    deformities.push(Deformity { feature, site: sites_taken[Int(feature.zone)] })
    sites_taken[Int(feature.zone)] += 1
  }

  deformities
}

fn feature_for(mistake: Mistake) -> Feature {
  match mistake {
    :missing(_) => :hole
    :stray(_) => :wing
    :wrong_kind(_) => :toadstool
    :wrong_relation(_, _, wanted, _) => feature_for_want_of(wanted)
  }
}

table feature_for_want_of(relation: Relation) -> Feature {
  :crosses             => :horn
  :touches or :touches_inside or :touches_enclosed => :tail
  :inside or :encloses => :eye
  :apart               => :tentacle
}
