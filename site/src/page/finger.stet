// A finger on a slider or the dial may only mean to scroll the column, so what it would set is held
// back until it has shown what it means. This file decides that for both controls:
// - A finger that lands while the column is moving sets nothing.
// - Otherwise, one that lands on the control's knob drags that at once, any way.
// - Any other is undecided until it has gone `slack` pixels. Then it drags if it has gone sideways,
//   and sets nothing if it hasn't.
// - One that's lifted while it's undecided drags if it has gone sideways, and may also have tapped.
// The mouse and the keys are never held back. extra/gestures isn't used, since it tells a tap from
// a drag, but not a drag from a scroll.
import browser
import shading { Vec2, vec2 }

// A browser has begun to scroll by the time a finger has gone this many pixels, if it's going to.
const slack: F32 = 15

// A tap may wobble by this many.
const wobble: F32 = 8

// A finger is on a knob if it's within this many pixels of the knob's middle.
const knob_reach: F32 = 24

// A pointer has moved, and may set the control.
pub data Drag { to: PointerEvent, holds_knob: Bool }

// Goes round one control, and has the same box as it.
// - A slider offers each new value to `finger.holds_back`, and hears `on.catch_up` with the last
//   one that was held back, once the finger has tapped or dragged.
// - The dial hears `on.drag` and `on.lift`, so a tap does nothing to it. Its sun is its `knob`,
//   whose place is from 0.0 to 1.0 across the control and down it.
pub view Touchable(
  children: view(),
  edit finger: Finger = Finger(),
  knob: Vec2? = none,
  on.catch_up: Int,
  on.drag: Drag,
  on.lift,
) {
  fn catch_up() {
    if @finger.held_back.take() is some(value) { on.catch_up(value) }
  }

  fn drag(to: PointerEvent) { on.drag(Drag { to, holds_knob: @finger.holds_knob }) }

  fn move(event: PointerEvent) {
    if @finger.decide(event) == :dragging { catch_up() }
    if @finger.may_set() { drag(event) }
  }

  fn lift(event: PointerEvent) {
    if @finger.undecided_way(event) is some(way) {
      if is_sideways(way) or way.length() < wobble { catch_up() }
      if is_sideways(way) { drag(event) }
    }

    on.lift()
  }

  fn cancel() {
    @finger.give_way()
    on.lift()
  }

  // Each touch event follows its pointer event, and still comes while the column is scrolling.
  // An element that heard both presses and moves would take the pointer away from the control.
  <div
    class="touchable"
    on.pointerdown={@finger.press(event)}
    on.touchstart={@finger.land(touch_of(event.handle), knob)}
    on.pointerup={lift(event)}
    on.pointercancel={cancel()}
    on.touchend={@finger.leave(touch_of(event.handle))}
    on.touchcancel={@finger.leave(touch_of(event.handle))}
  >
    <div on.pointermove={move(event)}>children()</div>
  </div>
}

type Aim = undecided | dragging | scrolling

// `aim` is none while nothing touches the control. The rest is about the pointer that came down
// last.
pub type Finger {
  aim: Aim? = none,
  pressed: PointerEvent = PointerEvent {},
  holds_knob: Bool = false,
  held_back: Int? = none,
}

pub fn Finger.new() -> Finger { Finger {} }

// Returns false if the value may be set now, and otherwise keeps it.
pub fn Finger.holds_back(edit self, value: Int) -> Bool {
  if @may_set() { return false }
  @held_back = value
  true
}

fn Finger.may_set(self) -> Bool { @aim is none or @aim == :dragging }

fn Finger.press(edit self, pressed: PointerEvent) { self = Finger { aim: @aim, pressed } }

// The pointer that has just been pressed turns out to be a finger.
fn Finger.land(edit self, touch: TouchEvent, knob: Vec2?) {
  if not touch.cancelable {
    @aim = :scrolling  // The column was already moving.
  } else if knob is some(middle) and is_on_knob(@pressed, middle) {
    touch.prevent_default()
    (@aim, @holds_knob) = (:dragging, true)
  } else {
    @aim = :undecided
  }
}

// Returns the finger's aim, if it's this move that settles it.
fn Finger.decide(edit self, event: PointerEvent) -> Aim? {
  way = try @undecided_way(event)
  if way.length() <= slack { return none }
  @aim = if is_sideways(way) { :dragging } else { :scrolling }
  @aim
}

// The browser has taken over, to scroll.
fn Finger.give_way(edit self) {
  if @aim is not none { @aim = :scrolling }
}

fn Finger.leave(edit self, touch: TouchEvent) {
  if touch.target_touches.is_empty() { @aim = none }
}

// How far the finger has gone, if it's undecided and this event is its own.
fn Finger.undecided_way(self, event: PointerEvent) -> Vec2? {
  if @aim != :undecided or event.id != @pressed.id { return none }
  window_pixel(event) - window_pixel(@pressed)
}

fn window_pixel(event: PointerEvent) -> Vec2 { vec2(F32(event.client_x), F32(event.client_y)) }

fn is_sideways(way: Vec2) -> Bool { way.x != 0 and way.x.abs() >= way.y.abs() }

fn is_on_knob(event: PointerEvent, knob: Vec2) -> Bool {
  middle = knob * vec2(F32(event.width), F32(event.height))
  (vec2(F32(event.x), F32(event.y)) - middle).length() <= knob_reach
}

fn touch_of(handle: EventHandle) -> TouchEvent {
  browser.event_of(handle)?.as<TouchEvent>() else panic("it's a touch event's handle")
}
