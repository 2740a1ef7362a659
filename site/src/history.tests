fn status(rows: [Row]) -> Text { owl_status(DataCenter(1), rows) }

const content = Row { id: 0, name: "Kibo", wants: 12, gets: 11 }
const cramped = Row { id: 1, name: "Zuri", wants: 8, gets: 3, is_cramped: true }

expect status([]) == "The owl is looking out for elephants."
expect status([content]) == "Every elephant has room."
expect status([content, cramped]) == "The owl is looking round."
expect status([content, Row { ..cramped, is_stuck: true }]) == "No trunk has room for Zuri."
expect status([Row { ..content, wants: 0, is_cut_off: true }]) == "Kibo is cut off."
expect status([Row { ..content, wants: 0 }]) == "Every elephant has room."

test "it adds up the herd, and keeps only the latest samples" {
  var history = History()
  for _ in 0..200 { history.record([content], false) }
  history.record([content, cramped, Row { ..content, wants: 4 }], true)
  expect history.samples.size == 120
  expect history.samples.last() == Sample { wanted: 24, got: 18, has_move: true }
}
