// The kinds of evidence in a deed, and the order in which a reading trusts them.

pub table Evidence | label: Str {
  natural          | "the natural landmark"
  artificial       | "the artificial landmark"
  adjoiner         | "the neighbor's boundary"
  bearing          | "the bearing"
  distance         | "the distance"
  beginning        | "the point of beginning"
}

// The strongest kind of evidence comes first.
pub type Ranking { pub readonly order: List<Evidence> }

pub type RankingError = repeated(Evidence) | missing(Evidence)

// Every kind has to be listed once, except that `beginning` comes last if it's left out. So an
// outline is only pulled shut by a reading that asks for it.
pub fn Ranking.new(listed: [Evidence]) -> Ranking {
  claim if succeeds {
    result.order == if listed.has(:beginning) { listed } else { listed + [Evidence.beginning] }
  }

  var order = copy listed
  if not listed.has(:beginning) { order.push(:beginning) }
  for kind in Evidence.all {
    count = order.count(each => each == kind)
    if count == 0 { fail RankingError.missing(kind) }
    if count > 1 { fail RankingError.repeated(kind) }
  }

  Ranking { order }
}

pub fn Ranking.outranks(self, stronger: Evidence, weaker: Evidence) -> Bool {
  // One kind outranks another if it's met first in the declared order.
  claim result == any i in 0..@order.size {
    @order[i] == stronger and every j in 0..=i { @order[j] != weaker }
  }

  for kind in @order {
    if kind == weaker { return false }
    if kind == stronger { return true }
  }

  false
}
