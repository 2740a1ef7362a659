// What the elephants have wanted and got over the last few minutes, and what the owl is up to.
import ./data_center { DataCenter }
import ./notebook { Row }

const most_samples = 120

// These are totals for the whole herd, in packets per beat. What the elephants with room get
// over their shares isn't counted, since that's at the cramped ones' expense, and nor is the
// reverse. The owl moves in a beat, and the student by a drop or an undo before the next.
pub data Sample { wanted: Int, got: Int, has_owl_move: Bool, has_student_move: Bool = false }

pub type History { pub readonly samples: List<Sample> = [] }

pub fn History.new() -> History { History {} }

pub fn sample_of(rows: [Row], has_owl_move: Bool = false) -> Sample {
  wanted = rows.sum(row => row.wants)
  got = got_by(rows.filter(row => row.is_cramped()))
    + got_by(rows.filter(row => not row.is_cramped()))
  Sample { wanted, got: got.round().to_int() else panic("a rate isn't a number"), has_owl_move }
}

pub fn History.record(edit self, rows: [Row], has_owl_move: Bool) {
  @samples.push(sample_of(rows, has_owl_move: has_owl_move))
  if @samples.size > most_samples { _ = @samples.remove(0) }
}

pub fn History.note_student_move(edit self) { @samples[@samples.size - 1].has_student_move = true }

// Elephants take turns on a crowded cable, so in any few beats some are over their shares and some
// under. Only their total is steady.
fn got_by(rows: [Row]) -> F64 {
  min(rows.sum(row => row.gets), F64(rows.sum(row => row.wants)))
}

pub fn owl_status(center: DataCenter, rows: [Row]) -> Text {
  if not center.is_scheduling { return "The owl is asleep." }
  eyed = center.eyed_elephant()
  if rows.first_where(row => row.id == eyed) is some(row) {
    return "The owl has its eye on {row.name}."
  }

  if rows.last_where(row => row.standing == :stuck) is some(row) {
    return "No trunk has room for {row.name}."
  }

  if rows.any(row => row.is_cramped()) { return "The owl is looking round." }
  if rows.first_where(row => row.standing == :cut_off) is some(row) {
    return "{row.name} is cut off."
  }

  if rows.is_empty() { "The owl is looking out for elephants." } else { "Every elephant has room." }
}
