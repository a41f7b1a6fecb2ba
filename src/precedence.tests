// Puts these kinds first, and the rest after them in the customary order.
pub fn ranking_from(first: [Evidence]) -> Ranking {
  var order = List<Evidence>()
  for kind in first { order.push_unique(kind) }
  for kind in Evidence.all { order.push_unique(kind) }
  Ranking(order) catch _ { panic("each kind is listed once") }
}

test "a ranking lists each kind once" {
  expect Ranking([:natural, :artificial, :bearing, :distance]) fails :missing(:adjoiner)
  expect Ranking([:natural, :natural]) fails :repeated(:natural)
}

test "the point of beginning comes last unless it's listed" {
  ranking = Ranking([:distance, :bearing, :adjoiner, :artificial, :natural])
  expect ranking.outranks(:natural, :beginning)
  expect ranking_from([:beginning]).outranks(:beginning, :natural)
}

test "of two kinds, just one outranks the other" (first: List<Evidence>, a: Evidence, b: Evidence) {
  ranking = ranking_from(first)
  expect ranking.outranks(a, b) == (a != b and not ranking.outranks(b, a))
}
