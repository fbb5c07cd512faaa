// Draws each frame, and keeps what's worth keeping on the GPU between them. None of the world is
// kept here, so losing the GPU loses nothing.
import browser
import gpu
import graphics { Frame, RenderPass, Texture }
import shading { Camera2d, black, transparent }
import ../world/migration { Migration }
import ../world/report { Report }
import ../world/trails { Stroke, Trails }
import ../world/tricks { Tricks }
import ../world/twins { Twins }
import ./chart
import ./endings
import ./flights
import ./ghosts
import ./glow
import ./layout { Layout }
import ./light { Light }
import ./magnet
import ./veils

type Survey { camera: Camera2d, texture: Texture }

// What one frame shows. `time` is in ticks, and is a little past the world's own.
pub data Subject {
  world: read Migration,
  twins: read Twins?,
  tricks: Tricks,
  followed: Report?,
  time: F32,
}

// Each day's strokes.
type Sent = Map<Int, gpu.Buffer<Stroke>>

pub type Painter { survey: Survey? = none, trails: Sent = Map(), twins_trails: Sent = Map() }

pub fn Painter.new() -> Painter { Painter {} }

pub fn Painter.draw(edit self, canvas: HTMLCanvasElement, layout: Layout, subject: Subject) {
  var frame = Frame.new(canvas)
  camera = layout.map_camera()
  pixel_miles = camera.size.y / F32(frame.height)
  light = Light.at(subject.time, subject.tricks)
  placed = subject.tricks.magnet

  send_trails(edit @trails, subject.world.trails)
  if subject.twins is some(twins) {
    send_trails(edit @twins_trails, twins.trails)
  } else {
    @twins_trails.clear()
  }

  ground = @ground(camera, frame)
  veil = veils.render(edit frame, camera, subject.world.weather.patches, light)
  lights = frame.render_to_texture(frame.width, frame.height, transparent, (edit pass) => {
    pass.camera = camera
    if subject.twins is some(twins) { @draw_ghosts(edit pass, twins, subject.time, pixel_miles) }
    @draw_lights(edit pass, subject, pixel_miles)
  })

  halo = glow.blur(edit frame, lights)
  frame.render_to_screen(black, (edit pass) => {
    pass.camera = camera
    pass.fill(pixel => {
      at = pixel.position_2d()
      var below = chart.color_at(at, ground.sample(pixel.uv), light, pixel_miles)
      below = veils.over(veil.sample(pixel.uv), below)
      if placed is some(bar) { below = magnet.over(below, bar, at, light.time, pixel_miles) }
      glow.develop(below + lights.sample(pixel.uv).rgb() + halo.sample(pixel.uv).rgb() * 0.45)
    })
  })
}

// These go under the real birds. A trail's tip is shorter than a dash, so it's left out.
fn Painter.draw_ghosts(self, edit pass: RenderPass, twins: Twins, time: F32, pixel: F32) {
  for _, strokes in @twins_trails { ghosts.draw_trails(edit pass, strokes, time, pixel) }
  places = twins.travelers().map(one => one.seen_at(time - F32(twins.world.tick)))
  ghosts.draw_twins(edit pass, gpu.Buffer.of(places), pixel)
}

fn Painter.draw_lights(self, edit pass: RenderPass, subject: Subject, pixel: F32) {
  (world, time) = (subject.world, subject.time)
  followed = u32.wrap(subject.followed?.traveler.id else -1)
  for _, strokes in @trails {
    flights.draw_trails(edit pass, strokes, followed, time, pixel)
  }

  tips = gpu.Buffer.of(flights.trail_tips(world, time))
  flights.draw_trails(edit pass, tips, followed, time, pixel)
  endings.draw(edit pass, world.endings, time, pixel)
  flights.draw_birds(edit pass, gpu.Buffer.of(flights.marks(world, time)), pixel)
  if subject.followed is some(report) {
    flights.draw_ring(edit pass, report.traveler.seen_at(time - F32(world.tick)), pixel)
  }
}

fn send_trails(edit sent: Sent, record: Trails) {
  sent.retain((day, _) => record.sheets.any(sheet => sheet.day == day))
  for sheet in record.sheets {
    if sent.get(sheet.day)?.size != sheet.strokes.size {
      sent[sheet.day] = gpu.Buffer.of(sheet.strokes)
    }
  }
}

// The survey is made again whenever the window changes.
fn Painter.ground(edit self, camera: Camera2d, frame: Frame) -> Texture {
  if @survey is some(last) and last.camera == camera and last.texture.width == frame.width {
    return last.texture
  }

  texture = chart.survey(camera, frame.width, frame.height)
  @survey = Survey { camera, texture }
  texture
}
