// Turns the scene's light into a picture, in which whatever is brighter than white glows.
import graphics { Frame, Texture }
import shading { Rgb, Vec2, black, exp, smoothstep, transparent, vec2 }

// The glow is worked out at this height whatever the window's, so it always spreads as far.
const glow_height = 240

pub fn develop(take frame: Frame, scene: Texture) {
  width = (glow_height * frame.width / frame.height).clamp(1, 1024)
  texel = vec2(1 / F32(width), 1 / F32(glow_height))
  bright = frame.render_to_texture(width, glow_height, transparent, (edit pass) => {
    pass.fill(pixel => highlights(scene, pixel.uv, texel))
  })

  near = blur(edit frame, blur(edit frame, bright, vec2(texel.x, 0)), vec2(0, texel.y))
  far = blur(edit frame, blur(edit frame, near, vec2(texel.x * 3.5, 0)), vec2(0, texel.y * 3.5))
  frame.render_to_screen(black, (edit pass) => pass.fill(pixel => {
    glow = near.sample(pixel.uv).rgb() * 0.4 + far.sample(pixel.uv).rgb() * 0.55
    vignette = 1 - (pixel.uv - 0.5).length_squared() * 0.6
    ((scene.sample(pixel.uv).rgb() + glow) * vignette).map(light => 1 - exp(light * -1.35))
  }))
}

// Four samples keep a small spark from flickering as it passes between the glow's pixels.
fn highlights(scene: Texture, uv: Vec2, texel: Vec2) -> Rgb {
  var sum = black
  for corner in 0..4 {
    light =
      scene.sample(uv + vec2(F32(corner % 2) - 0.5, F32(corner / 2) - 0.5) * texel * 0.5).rgb()
    sum += light * smoothstep(0.5, 1.6, max(light.r, max(light.g, light.b)))
  }

  sum / 4
}

fn blur(edit frame: Frame, source: Texture, stride: Vec2) -> Texture {
  frame.render_to_texture(
    source.width,
    source.height,
    transparent,
    (edit pass) => pass.fill(pixel => {
      var sum = black
      for k in -4..=4 {
        sum += source.sample(pixel.uv + stride * F32(k)).rgb() * exp(F32(k * k) / -8)
      }

      sum / 4.9
    }),
  )
}
