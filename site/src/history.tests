import ./data_center { News }
import ./network { Network }
import ./notebook { Notebook }
import ./tree { Route }

fn status(rows: [Row]) -> Text { owl_status(DataCenter(1), rows) }

const content = Row { id: 0, name: "Kibo", wants: 12, gets: 11 }
const cramped = Row { id: 1, name: "Zuri", wants: 8, gets: 3, standing: :movable }

expect status([]) == "The owl is looking out for elephants."
expect status([content]) == "Every elephant has room."
expect status([content, cramped]) == "The owl is looking round."
expect status([content, Row { ..cramped, standing: :stuck }]) == "No trunk has room for Zuri."
expect status([Row { ..content, wants: 0, standing: :cut_off }]) == "Kibo is cut off."
expect status([Row { ..content, wants: 0 }]) == "Every elephant has room."

test "it adds up the herd, and keeps only the latest samples" {
  var history = History()
  for _ in 0..200 { history.record([content], false) }
  history.record([content, cramped, Row { ..content, wants: 4 }], true)
  expect history.samples.size == 120
  expect history.samples.last() == Sample { wanted: 24, got: 19, has_owl_move: true }
}

// Runs a huge transfer on each route, until even sixteen on one cable have long been elephants.
fn settled(routes: [Route], beats: Int = 80) -> (Network, Notebook) {
  var network = Network(), notebook = Notebook()
  for route in routes { _ = network.start(route, 1200) }
  for _ in 0..beats {
    report = network.beat()
    notebook.record(network, News { report, move: none, found_job: none }, false)
  }

  (network, notebook)
}

fn charted(notebook: Notebook) -> Sample {
  var history = History()
  history.record(notebook.rows.values(), false)
  history.samples[0]
}

test "eight elephants on one cable get no more than it carries" {
  routes = List.filled_by(8, k => Route { from: k % 2, to: 2 + k % 6, trunk: 0 })
  expect charted(settled(routes).1) == Sample { wanted: 48, got: 12, has_owl_move: false }
}

type Routes = List<Route> where it.size <= 16

test "the chart's total is what really arrives, less what's taken at another's expense" (
  routes: Routes,
) {
  set_time_limit(4m)
  notebook = settled(routes).1
  sample = charted(notebook)

  // What has just arrived is received in the next beat, so this counts the same eight beats.
  var twin = settled(routes, beats: 73).0, delivered = 0
  for _ in 0..8 { delivered += twin.beat().delivered }
  really = min((delivered + 4) / 8, sample.wanted)
  expect sample.got <= really

  short = notebook.rows.count((_, row) => row.is_cramped())
  if short == 0 or short == routes.size { expect sample.got == really }
}
