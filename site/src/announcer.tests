const on_a_rack = Topic { target: :rack(0) }
const on_a_branch = Topic { target: :branch(0, 0.5) }
const tip = Tip { title: "Title", facts: "Facts.", hint: "Hint." }
const recounted = Tip { ..tip, facts: "New figures." }

// What's told next, if anything, once the marker has come to a rack and its tip has been told.
fn told(cause: Cause, outcome: Outcome, topic: Topic, now: Tip?) -> Text? {
  var announcer = Announcer()
  announcer.report(:topic_change, :no_line, on_a_rack, tip)
  expect announcer.notice == Notice { number: 1, text: "Title. Facts. Hint." }
  announcer.report(cause, outcome, topic, now)
  if announcer.notice.number > 1 { announcer.notice.text } else { none }
}

test told {
  :topic_change, :no_line, on_a_branch, tip       => "Title. Facts. Hint."
  :topic_change, :no_line, on_a_rack, recounted   => none
  :topic_change, :no_line, Topic {}, none         => none
  :marker_key, :wrote("Line."), on_a_rack, tip    => "Line. Title. Facts. Hint."
  :marker_key, :no_line, on_a_rack, recounted     => "Title. New figures. Hint."
  :marker_key, :no_line, on_a_rack, tip           => none
  :marker_key, :tree_full, on_a_rack, tip         => none
  :control, :wrote("Line."), on_a_rack, tip       => "Line."
  :control, :no_line, on_a_rack, recounted        => none
  :pointer, :wrote("Line."), on_a_rack, recounted => none
}

test "a key's result isn't talked over by the change of topic that it caused" {
  var announcer = Announcer()
  announcer.report(:marker_key, :wrote("Line."), on_a_branch, tip)
  announcer.report(:topic_change, :no_line, on_a_branch, tip)
  expect announcer.notice == Notice { number: 1, text: "Line. Title. Facts. Hint." }
}
