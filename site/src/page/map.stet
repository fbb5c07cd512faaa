// The part of the page that lies over the map, and the tools that work on it.
import icons { Icon }
import shading { Vec2, vec2 }
import ../world/continent
import ./following
import ./labels { Label, Labels }
import ./state

table Tool | label: Str | tip: Str {
  magnet   | "Magnet"   | "Drag it under a resting flock before dusk"
  haze     | "Haze"     | "Paint haze, which hides the sunset"
  cloud    | "Cloud"    | "Paint cloud, which hides the stars"
  aurora   | "Aurora"   | "Paint a magnetic storm, which drowns out the field"
  follow   | "Follow"   | "Pick a bird, and see its compasses"
}

table icon_of(chosen: Tool) -> icons.Drawing {
  :magnet => icons.magnet
  :haze   => icons.haze
  :cloud  => icons.cloud
  :aurora => icons.activity
  :follow => icons.binoculars
}

var tool = Tool.magnet

// The keyboard's pointer. It starts on the followed bird, or wherever the map was last touched.
var cross = Vec2.zero()

// A drag or a bird can leave the map, but a tool stays on it.
fn on_map(at: Vec2) -> Vec2 { at.map(miles => miles.clamp(0, continent.size)) }

// The place on the map that's under the pointer.
fn miles_under(event: PointerEvent) -> Vec2 {
  (x, y) = (event.x / max(event.width, 1.0), event.y / max(event.height, 1.0))
  on_map(vec2(F32(x), F32(y)) * continent.size)
}

fn press(key: KeyEvent) {
  if key.ctrl or key.alt or key.meta { return }
  miles: F32 = if key.shift { 2 } else { 30 }
  match key.key {
    "ArrowLeft" => @cross = on_map(@cross - vec2(miles, 0))
    "ArrowRight" => @cross = on_map(@cross + vec2(miles, 0))
    "ArrowUp" => @cross = on_map(@cross - vec2(0, miles))
    "ArrowDown" => @cross = on_map(@cross + vec2(0, miles))
    "Enter" | " " => use_tool(@cross)
    else => return
  }

  key.prevent_default()
}

// Whoever moves the magnet wants to see what it does, so the page follows the bird nearest to it.
fn use_tool(at: Vec2) {
  match @tool {
    :magnet => {
      state.move_magnet(at)
      following.follow_nearest(at)
    }
    :haze => state.paint(:haze, at)
    :cloud => state.paint(:cloud, at)
    :aurora => state.paint(:aurora, at)
    :follow => following.follow_nearest(at)
  }
}

// It isn't zoomable, since a drag works a tool, and the whole continent is meant to stay in view.
pub view Stage() {
  var is_pressed = false

  <div class="stage">
    <div
      id="map"
      class="using-{@tool.name}"
      role="application"
      aria-label="The map. The arrow keys move a cross, and Enter uses the chosen tool there."
      tabindex="0"
      on.focus={if following.report is some(report) { @cross = on_map(report.traveler.at()) }}
      on.keydown={press(event)}
      on.pointerdown={
        @is_pressed = event.button == 0
        if @is_pressed { use_tool(miles_under(event)) }
      }
      on.pointermove={if @is_pressed { use_tool(miles_under(event)) }}
      on.pointerup={
        @is_pressed = false
        @cross = miles_under(event)
      }
      on.pointercancel={@is_pressed = false}
    >
      <Labels/>
      <Label class="cross" aria-hidden="true" at={@cross}><Icon name={icons.crosshair}/></Label>
    </div>
  </div>
}

pub view Toolbar() {
  <div class="tools segmented" role="group" aria-label="What touching the map does">
    for choice in Tool.all {
      <button aria-pressed={@tool == choice} data-tip={choice.tip} on.click={@tool = choice}>
        <Icon name={icon_of(choice)}/>
        <span>{choice.label}</span>
      </button>
    }
  </div>
}
