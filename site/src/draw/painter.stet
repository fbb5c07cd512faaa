// Draws each frame, and keeps what's worth keeping on the GPU between them. None of the world is
// kept here, so losing the GPU loses nothing.
import browser
import graphics { Frame, Texture }
import shading { Camera2d, black }
import ./chart
import ./layout { Layout }
import ./light { Light }

type Survey { camera: Camera2d, texture: Texture }

pub type Painter { survey: Survey? = none }

pub fn Painter.new() -> Painter { Painter {} }

pub fn Painter.draw(edit self, canvas: HTMLCanvasElement, layout: Layout, time: F32) {
  camera = layout.map_camera()
  frame = Frame.new(canvas)
  ground = @ground(camera, frame)
  light = Light.at(time, 0)
  pixel_miles = camera.size.y / F32(frame.height)
  frame.render_to_screen(black, (edit pass) => {
    pass.camera = camera
    pass.fill(pixel => {
      chart.color_at(pixel.position_2d(), pixel.sample(ground, pixel.uv), light, pixel_miles)
    })
  })
}

// The survey is made again whenever the window changes.
fn Painter.ground(edit self, camera: Camera2d, frame: Frame) -> Texture {
  if @survey is some(last) and last.camera == camera and last.texture.width == frame.width {
    return last.texture
  }

  texture = chart.survey(camera, frame.width, frame.height)
  @survey = Survey { camera, texture }
  texture
}
