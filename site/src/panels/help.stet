// What it all means, for someone who's learning about networks.
import widgets/dialog
import widgets/shortcuts
import ../cables { capacity }
import ../transfers { threshold }
import ./controls
import ./keys

pub view Help(on.close) {
  <dialog.Dialog class="help" aria-label="How it works" on.close={on.close()}>
    // Otherwise the focus would start at the button, and scroll a small window down to it.
    <h2 tabindex="-1" autofocus>"How it works"</h2>
    <p>
      "This tree is a data center's network. Its branches are cables, and each carries up to "
      "{capacity} packets a beat. The sparks are those packets, and a swarm of them at a switch is a queue."
    </p>
    <p>
      "Each transfer gets an arbitrary trunk. That's fine for the many tiny ones, called mice. But "
      "when two huge ones get the same cable, it turns red and both slow down, while other cables stand idle."
    </p>
    <p>
      "The owl is the scheduler. It can't know a transfer's size, so it calls one an elephant once more than "
      "{threshold} packets have arrived. It estimates what each elephant could use, and moves a cramped "
      "one only to a trunk with room for all of that."
    </p>
    <h3>"Things to try"</h3>
    <ul>
      <li>"Switch the owl off, drop Training on a rack, and watch the chart. Then wake it."</li>
      <li>
        "Snip a cable under an elephant. The owl rescues it if another trunk has room, but mice have to wait."
      </li>
      <li>
        "On a quiet tree, drag from one rack to three others. Why can't the owl help them all?"
      </li>
    </ul>
    <shortcuts.Sheet commands={controls.commands}/>
    <h3>"Keys on the tree"</h3>
    <p>
      "Tab to the tree, and a marker appears. Its rows are the racks, the twigs, the boughs and the elephants."
    </p>
    <shortcuts.Sheet commands={keys.commands}/>
    <button class="primary" on.click={on.close()}>"Back to the tree"</button>
  </dialog.Dialog>
}
