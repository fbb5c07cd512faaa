// The halo around anything bright, and the curve that turns light into a color for the screen.
import graphics { Frame, Texture }
import shading { Rgb, Vec2, black, exp, transparent, vec2 }

const reach = 6

// A blurred copy of a picture. It's the same few pixels high on any screen, so the halo is too.
pub fn blur(edit frame: Frame, picture: Texture) -> Texture {
  height = 270
  width = (frame.width * height / frame.height).clamp(1, 2048)
  texel = vec2(1 / F32(width), 1 / F32(height))
  small = frame.render_to_texture(width, height, transparent, (edit pass) => pass.fill(pixel => {
    var sum = black
    for k in 0..9 {
      offset = vec2(F32(k % 3 - 1), F32(k / 3 - 1)) * texel / 3
      sum += picture.sample(pixel.uv + offset).rgb()
    }

    sum / 9
  }))

  wide = smear(edit frame, small, vec2(texel.x, 0))
  smear(edit frame, wide, vec2(0, texel.y))
}

fn smear(edit frame: Frame, picture: Texture, step: Vec2) -> Texture {
  frame.render_to_texture(
    picture.width,
    picture.height,
    transparent,
    (edit pass) => pass.fill(pixel => {
      var sum = black
      for k in -reach..=reach {
        sum += picture.sample(pixel.uv + step * (F32(k) * 1.5)).rgb() * exp(-F32(k * k) / 14)
      }

      sum / 6.6
    }),
  )
}

// Where many trails cross, the light spills into the other channels and fades toward white.
pub fn develop(light: Rgb) -> Rgb {
  spill = max(light.r + light.g + light.b - 1.5, 0) * 0.07
  (light + spill).map(amount => 1 - exp(-amount * 1.15))
}
