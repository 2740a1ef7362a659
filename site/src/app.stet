// The page: a canvas that fills the window, with the controls laid over it.
import browser
import ./session

view Page() {
  <main class="dark">
    <canvas
      role="img"
      aria-label="A glowing tree with four trunks and eight racks, where mice and elephants cross the branches."
      on.mount={session.show_on(element)}
      on.pointerdown={session.press(event)}
      on.pointermove={session.move(event)}
      on.pointerup={session.release()}
      on.pointerleave={session.leave()}
      on.pointercancel={session.leave()}
    ></canvas>
    if session.has_gpu == false {
      <p class="alert no-gpu">"This page needs a browser that has WebGPU."</p>
    }
  </main>
}
