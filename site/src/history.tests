test "it keeps only the latest samples" {
  var history = History()
  for _ in 0..200 { history.record(Totals { wanted: 12, got: 11 }, false) }
  totals = Totals { wanted: 24, got: 19 }
  history.record(totals, true)
  expect history.samples.size == 120
  expect history.samples.last() == Sample { totals, has_owl_move: true }
}
