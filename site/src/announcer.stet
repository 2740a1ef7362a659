// Decides what a screen reader is told, and when.
import ./cables { Cables }
import ./hand { Target }
import ./scheduler { Sign }
import ./tips { Tip }
import ./world { Outcome }

// Each has a new number, so that words that are repeated are told again.
pub data Notice { number: Int = 0, text: Text = "" }

pub fn Notice.say(edit self, text: Str) { (@number, @text) = (@number + 1, text) }

// What the marker's tip is about, leaving out the figures that change with each beat.
pub data Topic { target: Target? = none, sign: Sign? = none, is_snipped: Bool = false }

pub fn topic_of(marked: Target?, signs: [Sign?], cables: Cables) -> Topic {
  Topic {
    target: marked,
    sign: if marked is some(:trunk(trunk)) { signs[trunk] } else { none },
    is_snipped: marked is some(:branch(cable, _)) and cables.is_cut(cable),
  }
}

// A marker's key is Enter, E or Escape, and a control is Undo or a rack's letter. The topic changes
// when the marker moves, or when its elephant, sign or cable changes under it.
pub type Cause = marker_key | control | pointer | topic_change

// It has what was last told, and the topic that it last knew of.
pub type Announcer { pub readonly notice: Notice = Notice {}, topic: Topic = Topic {} }

pub fn Announcer.new() -> Announcer { Announcer {} }

// `topic` and `tip` are the marker's, as they are afterward.
pub fn Announcer.report(edit self, cause: Cause, outcome: Outcome, topic: Topic, tip: Tip?) {
  if cause == :control and outcome is :wrote(line) { @notice.say(line) }
  if cause is :control | :pointer { return }

  // A key takes note of the topic, so the change that follows doesn't talk over its result.
  is_new_topic = replace(edit @topic, topic) != topic

  // A marker that's hidden leaves its last words, which may be of the very click that hid it.
  words = tip?.sentences() else return
  if outcome is :wrote(line) {
    @notice.say("{line} {words}")
  } else if is_new_topic or (cause == :marker_key and words != @notice.text) {
    @notice.say(words)
  }
}
