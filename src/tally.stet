// Adds up units by the id of a row. Only an id that has some is listed.
pub type Tally { totals: Map<Int, Int> = Map() }

pub fn Tally.new() -> Tally { Tally {} }

pub fn Tally.add(edit self, id: Int, amount: Int) {
  if amount > 0 { @totals.get_or_insert(id, 0) += amount }
}

pub fn Tally.of(self, id: Int) -> Int { @totals.get(id) else 0 }

// Returns the ids and their amounts. They're in order of id, so that a statement can find each
// row's with `width_bucket`, which is a binary search.
pub fn Tally.columns(self) -> (List<Int>, List<Int>) {
  ids = @totals.keys().sorted()
  amounts = ids.map(id => @totals[id])
  (ids, amounts)
}

// For a tally of requests, this also counts each one's units in all that hold it, however far up.
pub fn Tally.with_holders(self, parents: Map<Int, Int>) -> Tally {
  var tally = copy self

  // A request is older than the one that holds it, so its total is complete when its turn comes.
  for id in parents.keys().sorted() { tally.add(parents[id], tally.of(id)) }
  tally
}
