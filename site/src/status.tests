import ./data_center { News }
import ./network { Network }
import ./notebook { Notebook, Standing }
import ./tree { Route }

fn owl_line(rows: [Row]) -> Text { of_owl(DataCenter(1), rows) }

const content = Row { id: 0, name: "Kibo", wants: 12, gets: 11 }
const cramped = Row { id: 1, name: "Zuri", wants: 8, gets: 3, standing: :movable }

// Runs a huge transfer on each route, until even sixteen on one cable have long been elephants.
fn settled(routes: [Route], beats: Int = 80) -> (Network, Notebook) {
  var network = Network(), notebook = Notebook()
  for route in routes { _ = network.start(route, 1200) }
  for _ in 0..beats {
    report = network.beat()
    notebook.record(network, News { report, move: none, found_job: none }, false)
  }

  (network, notebook)
}

type Routes = List<Route> where it.size <= 16

expect owl_line([]) == "The owl is looking out for elephants."
expect owl_line([content]) == "Every elephant has room."
expect owl_line([content, cramped]) == "The owl is looking round."
expect owl_line([content, Row { ..cramped, standing: :stuck }]) == "No trunk has room for Zuri."
expect owl_line([Row { ..content, wants: 0, standing: :cut_off }]) == "Kibo is cut off."
expect owl_line([Row { ..content, wants: 0 }]) == "Every elephant has room."

test "the owl's line names the same elephant, whatever order the rows are in" {
  (standing, line) =
    each((Standing.stuck, "No trunk has room for Zuri."), (Standing.cut_off, "Kibo is cut off."))
  rows = [content, cramped].map(row => Row { ..row, standing })
  expect owl_line(rows) == line and owl_line(rows.reversed()) == line
}

expect totals_of([content, cramped, Row { ..content, wants: 4 }]) == Totals { wanted: 24, got: 19 }

test "eight elephants on one cable get no more than it carries" {
  routes = List.filled_by(8, k => Route { from: k % 2, to: 2 + k % 6, trunk: 0 })
  expect totals_of(settled(routes).1.rows.values()) == Totals { wanted: 48, got: 12 }
}

test "the chart's total is what really arrives, less what's taken at another's expense" (
  routes: Routes,
) {
  set_time_limit(4m)
  notebook = settled(routes).1
  totals = totals_of(notebook.rows.values())

  // What has just arrived is received in the next beat, so this counts the same eight beats.
  var twin = settled(routes, beats: 73).0, delivered = 0
  for _ in 0..8 { delivered += twin.beat().delivered }
  really = min((delivered + 4) / 8, totals.wanted)
  expect totals.got <= really

  short = notebook.rows.count((_, row) => row.is_cramped())
  if short == 0 or short == routes.size { expect totals.got == really }
}
