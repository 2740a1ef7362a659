// What the elephants have wanted and got over the last few minutes, and what the owl is up to.
import ./data_center { DataCenter }
import ./notebook { Row }

const most_samples = 120

// These are totals for the whole herd, in packets per beat. What one elephant gets over its
// share isn't counted, since that's at another's expense.
pub data Sample { wanted: Int, got: Int, has_move: Bool }

pub type History { pub readonly samples: List<Sample> = [] }

pub fn History.new() -> History { History {} }

pub fn History.record(edit self, rows: [Row], has_move: Bool) {
  @samples.push(Sample {
    wanted: rows.sum(row => row.wants),
    got: rows.sum(row => min(row.gets, row.wants)),
    has_move,
  })

  if @samples.size > most_samples { _ = @samples.remove(0) }
}

pub fn owl_status(center: DataCenter, rows: [Row]) -> Text {
  if not center.is_scheduling { return "The owl is asleep." }
  if rows.first_where(row => row.id == center.watch?.id) is some(row) {
    return "The owl has its eye on {row.name}."
  }

  if rows.last_where(row => row.is_stuck) is some(row) {
    return "No trunk has room for {row.name}."
  }

  if rows.any(row => row.is_cramped) { return "The owl is looking round." }
  if rows.first_where(row => row.is_cut_off) is some(row) { return "{row.name} is cut off." }
  if rows.is_empty() { "The owl is looking out for elephants." } else { "Every elephant has room." }
}
