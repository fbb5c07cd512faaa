// The canvas behind the whole page, and the loop that draws on it.
import browser
import gpu
import graphics
import page
import shading { vec2 }
import ../draw/layout { Layout, Square }
import ../draw/painter { Painter, Subject }
import ./following
import ./playback
import ./state

var canvas: HTMLCanvasElement? = none
pub var has_gpu: Bool? = none

// A browser may take its GPU away, as after a long sleep, and then have none for a while.
task find_gpu {
  loop {
    @has_gpu = await gpu.start()
    if @has_gpu == true {
      await gpu.lost()
      @has_gpu = none
    }

    await sleep(2s)
  }
}

task animate {
  run while @has_gpu == true and @canvas is some(target)

  var painter = Painter()
  loop {
    _ = await Window.next_frame()
    graphics.resize_to_display(target)
    subject = Subject {
      world: state.world,
      twins: state.notebook.latest?.twins,
      tricks: state.tricks,
      followed: following.report,
      time: playback.time(),
    }

    if measure() is some(layout) { painter.draw(target, layout, subject) }
  }
}

fn measure() -> Layout? {
  whole = try page.rect("#screen")
  Layout { window: vec2(F32(whole.width), F32(whole.height)), map: try square("#map") }
}

fn square(selector: Str) -> Square? {
  box = try page.rect(selector)
  if box.width < 1.0 { return none }
  center = vec2(F32(box.x + box.width / 2.0), F32(box.y + box.height / 2.0))
  Square { center, side: F32(box.width) }
}

pub view Screen() {
  <canvas
    id="screen"
    role="img"
    aria-label="A continent at night, crossed by the glowing trails of birds flying south."
    on.mount={@canvas = element}
  ></canvas>
  if @has_gpu == false {
    <p class="alert no-gpu" role="alert">"This page needs WebGPU."</p>
  }
}
