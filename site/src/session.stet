// The page's state. It steps the world 60 times a second, and draws it on each frame.
import browser
import gpu
import graphics
import shading { Vec2, vec2 }
import ./hand { Hand }
import ./world { World }

const step_seconds = 1.0 / 60.0

var world = World()
var pointer = Hand()
var screen: HTMLCanvasElement? = none
pub var has_gpu: Bool? = none

pub fn show_on(canvas: HTMLCanvasElement) { @screen = canvas }

// The place on the stage that an event on the canvas is about.
fn place_of(event: PointerEvent) -> Vec2 {
  vec2(F32(event.x / max(event.width, 1.0)), F32(event.y / max(event.height, 1.0)))
    * @world.stage.size
}

pub fn press(event: PointerEvent) { @pointer.press(edit @world, place_of(event)) }

pub fn move(event: PointerEvent) { @pointer.move(edit @world, place_of(event)) }

pub fn release() { @pointer.release() }

pub fn leave() { @pointer.leave() }

// A browser may take its GPU away, as after a long sleep, and then have none for a while.
task find_gpu {
  loop {
    @has_gpu = await gpu.start()
    if @has_gpu == true {
      await gpu.lost()
      @has_gpu = none
    }

    await sleep(2s)
  }
}

task play {
  run while @has_gpu == true and @screen is some(canvas)

  var last_frame = await Window.next_frame(), unspent = step_seconds / 4.0
  loop {
    now = await Window.next_frame()

    // Steps are all the same length. A hidden tab gets no frames, so the gap is limited.
    unspent = min(unspent + (now - last_frame) / 1000.0, 15.25 * step_seconds)
    last_frame = now
    graphics.resize_to_display(canvas)
    @world.resize(vec2(F32(canvas.width), F32(canvas.height)))
    while unspent >= step_seconds {
      @world.step(F32(step_seconds))
      unspent -= step_seconds
    }

    @world.draw(canvas)
  }
}
