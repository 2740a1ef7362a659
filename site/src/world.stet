// The data center and the scene that shows it. Nothing here is kept on the GPU, so the world
// carries on if the browser takes that away for a while.
import browser
import graphics { Frame, RenderPass }
import shading { Camera2d, Vec2, transparent }
import ./scene/film
import ./scene/sky { Sky }
import ./scene/stage { Stage }

pub type World { pub readonly stage: Stage = Stage {}, seconds: F64 = 0.0 }

pub fn World.new() -> World { World {} }

pub fn World.resize(edit self, window: Vec2) { @stage = Stage.fitting(window) }

pub fn World.step(edit self, seconds: F32) { @seconds += seconds }

pub fn World.draw(self, canvas: HTMLCanvasElement) {
  var frame = Frame.new(canvas)

  // The shaders' clock starts again each hour, before an F32 gets too coarse for smooth motion.
  sky = Sky(@stage, F32(@seconds % 3600.0), @stage.size.y / F32(frame.height))
  scene = frame.render_to_texture(frame.width, frame.height, transparent, (edit pass) => {
    pass.camera = Camera2d { top_left: Vec2.zero(), size: @stage.size }
    @draw_scene(edit pass, sky)
  })

  film.develop(frame, scene)
}

fn World.draw_scene(self, edit pass: RenderPass, sky: Sky) {
  pass.fill(pixel => sky.color_at(pixel.position_2d()))
}
