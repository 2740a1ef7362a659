// What the elephants have wanted and got over the last few minutes.
import ./status { Totals }

const most_samples = 120

// The owl moves in a beat, and the student by a drop or an undo before the next.
pub data Sample { totals: Totals, has_owl_move: Bool, has_student_move: Bool = false }

pub type History { pub readonly samples: List<Sample> = [] }

pub fn History.new() -> History { History {} }

pub fn History.record(edit self, totals: Totals, has_owl_move: Bool) {
  @samples.push(Sample { totals, has_owl_move })
  if @samples.size > most_samples { _ = @samples.remove(0) }
}

pub fn History.note_student_move(edit self) { @samples[@samples.size - 1].has_student_move = true }
