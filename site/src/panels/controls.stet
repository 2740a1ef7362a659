// The buttons and keys that change how the world runs.
import icons { Icon }
import widgets/shortcuts { Command }
import ../pace { Pace }
import ../session
import ./help { Help }

pub type Action = pause | undo | owl | work | snip | mend

pub const commands = [
  Command { id: Action.pause, label: "Pause or play", keys: "p" },
  Command { id: Action.undo, label: "Undo your latest move", keys: "u" },
  Command { id: Action.owl, label: "Send the owl to sleep, or wake it", keys: "o" },
  Command { id: Action.work, label: "Stop or start the background work", keys: "b" },
  Command { id: Action.snip, label: "Snip the busiest cable", keys: "s" },
  Command { id: Action.mend, label: "Mend every cable", keys: "m" },
]

pub fn perform(command: Action) {
  match command {
    :pause => session.toggle_pause()
    :undo => session.undo()
    :owl => session.toggle_owl()
    :work => session.toggle_work()
    :snip => session.snip_busiest()
    :mend => session.mend_all()
  }
}

pub view Controls() {
  var shows_help = false

  <div class="controls">
    <label data-tip="The owl is the scheduler. Switch it off, and see the jams last.">
      <input
        type="checkbox"
        role="switch"
        checked={session.is_scheduling}
        on.change={perform(:owl)}
      />
      "Owl"
    </label>
    <label data-tip="The racks find jobs of their own. Switch it off for a quiet tree.">
      <input type="checkbox" role="switch" checked={session.finds_work} on.change={perform(:work)}/>
      <span>"Background" <span class="optional">" work"</span></span>
    </label>
    <select aria-label="Speed" value={session.speed} on.change={session.set_speed(value)}>
      for choice in Pace.all {
        <option value={choice.name}>{choice.label}</option>
      }
    </select>
    <button
      class="icon ghost"
      aria-label={if session.is_paused { "Play" } else { "Pause" }}
      on.click={perform(:pause)}
    >
      <Icon name={if session.is_paused { icons.play } else { icons.pause }}/>
    </button>
    <button
      class="icon ghost"
      aria-label="Undo"
      data-tip="Undo your latest move"
      data-tip-keys="U"
      // Taking the focus from the tree would end a carry by the keys, just in time for the click.
      on.mousedown={if session.is_carrying { event.prevent_default() }}
      on.click={perform(:undo)}
    >
      <Icon name={icons.undo_2}/>
    </button>
    <button class="icon ghost" aria-label="How it works" on.click={@shows_help = true}>
      <Icon name={icons.circle_question_mark}/>
    </button>
  </div>
  if @shows_help { <Help on.close={@shows_help = false}/> }
}
