// What it all means, for someone who's learning about networks.
import widgets/dialog
import widgets/shortcuts
import ../cables { capacity }
import ../notebook { rate_beats }
import ../transfers { threshold }
import ./controls
import ./keys

pub view Help(on.close) {
  <dialog.Dialog class="help" aria-label="How it works" on.close={on.close()}>
    // Otherwise the focus would start at the button, and scroll a small window down to it.
    <h2 tabindex="-1" autofocus>"How it works"</h2>
    <p>
      "This tree is a data center's network. Its branches are cables, and each carries up to "
      "{capacity} packets a beat. The sparks are those packets, and a swarm of them at a switch is a queue."
    </p>
    <p>
      "Each transfer gets an arbitrary trunk. That's fine for the many tiny ones, called mice. But "
      "when two huge ones get the same cable, it turns red and both slow down, while other cables stand idle."
    </p>
    <p>
      "The owl is the scheduler. It can't know a transfer's size, so it calls one an elephant once more than "
      "{threshold} packets have arrived. It estimates what each elephant could use, and moves a cramped "
      "one only to a trunk with room for all of that."
    </p>
    <h3>"Be the owl"</h3>
    <p>
      "Drag an elephant by its body or its name tag, and each trunk shows what the owl sees: Here now, "
      "Snipped, Has room or No room. Hold it over a trunk to light that path and read why, and drop it "
      "on Has room to move it. Point at an elephant to learn why it wants as much as it does."
    </p>
    <p>
      "Undo, or U, takes back your latest move. Going back is a move too, so the old path needs room."
    </p>
    <p>
      "On the chart, the owl's moves are gold dashes and yours are white bars. It can show red even when "
      "every elephant has room. Room counts only elephants, but smaller transfers use the same cables. "
      "And what an elephant gets is its mean over {rate_beats} beats, so it lags after a move, while the old queue drains."
    </p>
    <h3>"Things to try"</h3>
    <ul>
      <li>
        "When an elephant is stuck, see who's in its way, and move that one. The owl never moves one that has room, but you can."
      </li>
      <li>"Switch the owl off, drop Training on a rack, and watch the chart. Then wake it."</li>
      <li>
        "Snip a cable under an elephant. The owl rescues it if another trunk has room, but mice have to wait."
      </li>
      <li>
        "On a quiet tree, drag from one rack to three others. Why can't the owl help them all?"
      </li>
    </ul>
    <shortcuts.Sheet commands={controls.commands}/>
    <h3>"Keys on the tree"</h3>
    <p>
      "Tab to the tree, and a marker appears. Its rows are the racks, the twigs, the boughs and the elephants. "
      "Enter picks up a marked elephant, Left and Right choose a trunk, and Enter drops it."
    </p>
    <shortcuts.Sheet commands={keys.commands}/>
    <button class="primary" on.click={on.close()}>"Back to the tree"</button>
  </dialog.Dialog>
}
