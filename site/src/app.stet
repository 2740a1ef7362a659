// The page: a canvas that fills the window, with the controls laid over it.
import browser
import widgets/shortcuts
import widgets/tooltips
import ./data_center { DataCenter }
import ./network { Network }
import ./panels/chart { Chart }
import ./panels/controls { Controls }
import ./panels/keys { TreeKeys }
import ./panels/labels { NameTags, RackLabels, Signs }
import ./panels/ledger { Ledger, Story }
import ./panels/notices { Announcement, Warning }
import ./panels/tray { DraggedCard, Tray }
import ./session
import ./world { World }

// The world is made once, so no handler can throw its transfers away by making another.
claim never uses World.new except [session.world]

// No handler runs a beat that isn't shown, or orders work except through the world.
claim never uses DataCenter.beat except [World.step]

claim never uses DataCenter.accept except [
  World.new,
  World.step,
  World.run_job,
  World.send_elephant,
]

// Nor does one move an elephant except by a drop or an undo, which both obey the signs. The owl's
// moves come in a step.
claim never uses Network.move except [World.drop_on, World.undo]
claim never uses Network.reroute except [World.new, World.step, World.drop_on, World.undo]

view Page() {
  var keys = shortcuts.Listener()

  <main
    class="dark"
    on.keydown={
      if event.repeat { return }
      if event.key == "Escape" { session.put_back() }
      if @keys.press(event, controls.commands) is some(command) { controls.perform(command) }
    }
  >
    <canvas
      role="img"
      aria-label="A glowing tree with four trunks and eight racks, where mice and elephants cross the branches."
      class.pointing={session.pointer_tip is not none}
      class.carrying={session.is_pointer_carrying}
      on.mount={session.show_on(element)}
      on.pointerdown={session.press(event)}
      on.pointermove={session.move(event)}
      on.pointerup={session.release(event)}
      on.pointerleave={session.leave(event)}
      on.pointercancel={session.leave(event)}
    ></canvas>
    if session.has_gpu == false {
      <p class="alert no-gpu">"This page needs a browser that has WebGPU."</p>
    } else {
      <Overlay/>
    }
    <tooltips.Tooltips/>
  </main>
}

view Overlay() {
  <TreeKeys/>
  <Announcement/>
  <NameTags/>
  <header class="top">
    <hgroup>
      <h1>"Elephants in the Switch Tree"</h1>
      <p>
        <span class="optional">"Be the owl! "</span>
        "Drag an elephant to a trunk or a job to a rack. Snip a branch"
        <span class="optional">" by a click or swipe"</span>
        "."
      </p>
    </hgroup>
    <Controls/>
  </header>
  <footer class="bottom">
    <Chart/>
    <div class="middle"><Warning/><Story/><Tray/></div>
    <Ledger/>
  </footer>
  <RackLabels/>
  <Signs/>
  <DraggedCard/>
}
