// A finger on a slider or the dial may only mean to scroll the column. So what it would set is held
// back until it has shown what it means.
import browser
import shading { Vec2, vec2 }

// A browser has begun to scroll by the time a finger has gone this many pixels, if it's going to.
const slack: F32 = 15

// A tap may wobble by this many.
const wobble: F32 = 8

type Aim = undecided | dragging | scrolling

// `aim` is none while nothing touches the control, as when it's worked by the mouse or the keys.
// `id` and `from` are those of the pointer that came down last.
pub type Finger { aim: Aim? = none, id: Int = 0, from: Vec2 = Vec2.zero() }

pub fn Finger.new() -> Finger { Finger {} }

pub fn Finger.is_held_back(self) -> Bool { @aim is some(:undecided | :scrolling) }

// ## Pointer events, each of which comes before its touch event

pub fn Finger.press(edit self, event: PointerEvent) { (@id, @from) = (event.id, place_of(event)) }

// Returns true if this move begins a drag.
pub fn Finger.move(edit self, event: PointerEvent) -> ignorable Bool {
  way = @way_to(event) else return false
  if way.length() <= slack { return false }
  @aim = if is_sideways(way) { :dragging } else { :scrolling }
  @aim == :dragging
}

// Whether a finger that's lifted here has made a drag too short for `move` to be sure of.
pub fn Finger.has_nudged(self, event: PointerEvent) -> Bool {
  @way_to(event) is some(way) and is_sideways(way)
}

pub fn Finger.has_tapped(self, event: PointerEvent) -> Bool {
  @way_to(event) is some(way) and way.length() < wobble
}

// The browser has taken over.
pub fn Finger.cancel(edit self) {
  if @aim is not none { @aim = :scrolling }
}

// How far an undecided finger has gone.
fn Finger.way_to(self, event: PointerEvent) -> Vec2? {
  if @aim == :undecided and event.id == @id { place_of(event) - @from } else { none }
}

fn place_of(event: PointerEvent) -> Vec2 { vec2(F32(event.client_x), F32(event.client_y)) }

fn is_sideways(way: Vec2) -> Bool { way.x != 0 and way.x.abs() >= way.y.abs() }

// ## Touch events, which still come while the column is scrolling

// A finger on a handle drags it any way, and never scrolls.
pub fn Finger.touch(edit self, handle: EventHandle, is_on_handle: Bool = false) {
  event = touch_of(handle)
  if not event.cancelable {
    @aim = :scrolling  // The column was already moving.
  } else if is_on_handle {
    event.prevent_default()
    @aim = :dragging
  } else {
    @aim = :undecided
  }
}

pub fn Finger.leave(edit self, handle: EventHandle) {
  if touch_of(handle).target_touches.is_empty() { @aim = none }
}

fn touch_of(handle: EventHandle) -> TouchEvent {
  browser.event_of(handle)?.as<TouchEvent>() else panic("it's a touch event's handle")
}
