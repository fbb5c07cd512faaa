// The part of the page that lies over the map, and the tools that work on it.
import icons { Icon }
import shading { Vec2, vec2 }
import ../world/continent
import ./labels { Labels }
import ./state

table Tool | label: Str | tip: Str {
  magnet   | "Magnet"   | "Drag it under a resting flock before dusk"
  haze     | "Haze"     | "Paint haze, which hides the sunset"
  cloud    | "Cloud"    | "Paint cloud, which hides the stars"
  aurora   | "Aurora"   | "Paint a magnetic storm, which drowns out the field"
  follow   | "Follow"   | "Pick a bird, and see its compasses"
}

table icon_of(chosen: Tool) -> icons.Drawing {
  :magnet => icons.magnet
  :haze   => icons.haze
  :cloud  => icons.cloud
  :aurora => icons.activity
  :follow => icons.binoculars
}

var tool = Tool.magnet

// A drag can leave the map, but what's dragged stays on it.
fn place_of(event: PointerEvent) -> Vec2 {
  (x, y) = (event.x / max(event.width, 1.0), event.y / max(event.height, 1.0))
  vec2(F32(x.clamp(0.0, 1.0)), F32(y.clamp(0.0, 1.0))) * continent.size
}

// Whoever moves the magnet wants to see what it does, so the page follows the bird nearest to it.
fn use_tool(at: Vec2) {
  match @tool {
    :magnet => {
      state.move_magnet(at)
      state.follow_nearest(at)
    }
    :haze => state.paint(:haze, at)
    :cloud => state.paint(:cloud, at)
    :aurora => state.paint(:aurora, at)
    :follow => state.follow_nearest(at)
  }
}

pub view Stage() {
  var is_pressed = false

  <div class="stage">
    <div
      id="map"
      class="using-{@tool.name}"
      on.pointerdown={
        @is_pressed = event.button == 0
        if @is_pressed { use_tool(place_of(event)) }
      }
      on.pointermove={if @is_pressed { use_tool(place_of(event)) }}
      on.pointerup={@is_pressed = false}
      on.pointercancel={@is_pressed = false}
    >
      <Labels/>
    </div>
  </div>
}

pub view Toolbar() {
  <div class="tools segmented" role="group" aria-label="What touching the map does">
    for choice in Tool.all {
      <button aria-pressed={@tool == choice} data-tip={choice.tip} on.click={@tool = choice}>
        <Icon name={icon_of(choice)}/>
        <span>{choice.label}</span>
      </button>
    }
  </div>
}
