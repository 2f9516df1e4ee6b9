import ./mistake { Pair }

const pair = Pair { original: 0, drawn: 0 }

test "each kind of mistake has its own feature, which takes the next site in its zone" {
  mistakes: List<Mistake> = [
    :wrong_relation(pair, pair, :crosses, :apart),
    :wrong_relation(pair, pair, :touches_inside, :inside),
    :wrong_relation(pair, pair, :encloses, :crosses),
    :wrong_relation(pair, pair, :apart, :touches),
    :missing(1),
    :wrong_kind(pair),
    :stray(1),
  ]

  expect deformities_from(mistakes).map(grown => "{grown.feature.name} {grown.site}")
    == ["horn 0", "tail 0", "eye 1", "tentacle 1", "hole 0", "toadstool 2", "wing 2"]
}

expect deformities_from([]) == []
