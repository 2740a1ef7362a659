// What the chart's panel says about the tree as it is now. The rows can be in any order.
import ./data_center { DataCenter }
import ./notebook { Row }

// These are for the whole herd, in packets per beat. What the elephants with room get over their
// shares isn't counted, since that's at the cramped ones' expense, and nor is the reverse.
pub data Totals { wanted: Int, got: Int }

pub fn totals_of(rows: [Row]) -> Totals {
  wanted = rows.sum(row => row.wants)
  got = got_by(rows.filter(row => row.is_cramped()))
    + got_by(rows.filter(row => not row.is_cramped()))
  Totals { wanted, got: got.round().to_int() else panic("a rate isn't a number") }
}

// Elephants take turns on a crowded cable, so in any few beats some are over their shares and some
// under. Only their total is steady.
fn got_by(rows: [Row]) -> F64 {
  min(rows.sum(row => row.gets), F64(rows.sum(row => row.wants)))
}

// It names the youngest elephant that's stuck, or the oldest that's cut off.
pub fn of_owl(center: DataCenter, rows: [Row]) -> Text {
  if not center.is_scheduling { return "The owl is asleep." }
  eyed = center.eyed_elephant()
  if rows.first_where(row => row.id == eyed) is some(row) {
    return "The owl has its eye on {row.name}."
  }

  if rows.filter(row => row.standing == :stuck).max_by(row => row.id) is some(row) {
    return "No trunk has room for {row.name}."
  }

  if rows.any(row => row.standing == :movable) { return "The owl is looking round." }
  if rows.filter(row => row.standing == :cut_off).min_by(row => row.id) is some(row) {
    return "{row.name} is cut off."
  }

  if rows.is_empty() { "The owl is looking out for elephants." } else { "Every elephant has room." }
}
