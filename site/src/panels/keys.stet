// The keyboard's way onto the tree. The marker is the element that has the focus, and the pointer
// passes through it, so only the keyboard brings it out.
import widgets/shortcuts { Command }
import ../marker { Arrow }
import ../session

pub type Action = step(Arrow) | press | start_elephant | cancel

pub const commands = [
  Command { id: Action.step(:left), label: "Mark the thing to the left", keys: "left" },
  Command { id: Action.step(:right), label: "Mark the thing to the right", keys: "right" },
  Command { id: Action.step(:up), label: "Go up a row", keys: "up" },
  Command { id: Action.step(:down), label: "Go down a row", keys: "down" },
  Command {
    id: Action.press,
    label: "Run the job, snip or mend, or send, pick up or drop an elephant",
    keys: "enter",
  },
  Command { id: Action.start_elephant, label: "Start an elephant from the marked rack", keys: "e" },
  Command {
    id: Action.cancel,
    label: "Cancel that elephant, or put back a carried one",
    keys: "escape",
  },
]

fn perform(command: Action) {
  match command {
    :step(arrow) => session.step_marker(arrow)
    :press => session.press_marker()
    :start_elephant => session.start_elephant()
    :cancel => session.cancel_elephant()
  }
}

pub view TreeKeys() {
  var listener = shortcuts.Listener()

  // An application gets the arrows, which a screen reader would otherwise keep for itself.
  <div
    class="marker"
    class.on-branch={session.marked is some(:branch(_, _))}
    class.on-trunk={session.marked is some(:trunk(_))}
    role="application"
    aria-label="The tree. The arrow keys move a marker over it."
    tabindex="0"
    style.left="{session.marker_at?.x else 50}%"
    style.top="{session.marker_at?.y else 50}%"
    // It gets no blur if it's removed with the focus, as it is while there's no GPU.
    on.mount={session.hide_marker()}
    on.focus={session.show_marker()}
    on.blur={session.hide_marker()}
    on.keydown={
      command = @listener.press(event, commands) else return

      // Only an arrow repeats while it's held.
      if command is :step(_) or not event.repeat { perform(command) }
    }
  ></div>
}
