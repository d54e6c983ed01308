// The canvas, and what a pointer does on it.
import browser
import shading { Vec2 }
import extra/gestures { Motion, Pointers }
import extra/zoomable/buttons { Buttons }
import extra/zoomable/zoom { Zoom }
import ../camera { Camera, max_zoom }
import ../rules/grid { Direction }
import ../rules/layout { Place }
import ../scene
import ./hand
import ./handful
import ./orders
import ./stroke

pub var canvas: HTMLCanvasElement? = none

var framing = Zoom.new()
var pointers = Pointers.new()

// The wall slides under a mouse, but a cup that a finger or a key chose stays chosen.
type Pointer = on_canvas(x: F64, y: F64) | on_cup(Place)

var pointer: Pointer? = none

pub fn current_camera() -> Camera {
  element = @canvas else return Camera {}
  Camera { width: F64(element.client_width), height: F64(element.client_height), zoom: @framing }
}

fn open_on(element: HTMLCanvasElement) {
  @canvas = element
  @framing = current_camera().opening_zoom()
}

fn follow(motion: Motion) { @framing = current_camera().zoom_after(motion) }

fn zoom_by(scale: F64) {
  follow(Motion { x: current_camera().width / 2, y: current_camera().height / 2, scale })
}

pub fn pointed_at() -> Vec2? {
  match try @pointer {
    :on_canvas(x, y) => current_camera().point_under(x, y)
    :on_cup(cup) => scene.center_of(cup)
  }
}

fn pointed_cup() -> Place? { scene.cup_near(try pointed_at()) }

pub fn cup_to_drop_in() -> Place? {
  if hand.tool == :drop { pointed_cup() } else { none }
}

fn point_to(event: PointerEvent) {
  @pointer = if event.touch {
    scene.cup_near(point_of(event)).map(cup => Pointer.on_cup(cup))
  } else {
    :on_canvas(event.x, event.y)
  }
}

fn leave(event: PointerEvent) {
  if not event.touch { @pointer = none }
}

fn point_of(event: PointerEvent) -> Vec2 { current_camera().point_under(event.x, event.y) }

// One pointer draws with the tool. A second finger, another button or Shift moves the view instead.
fn press(event: PointerEvent) {
  @pointers.press(event)
  if @pointers.count() > 1 {
    stroke.interrupt()
  } else if hand.tool != :drop and event.button == 0 and not event.shift {
    stroke.begin(event.id, point_of(event), event.touch)
  }
}

fn move(event: PointerEvent) {
  if not event.touch { point_to(event) }
  if stroke.is_made_by(event.id) { stroke.extend(point_of(event)) }
  if @pointers.move(event) is some(motion) and not stroke.is_under_way { follow(motion) }
}

fn lift(event: PointerEvent) {
  if stroke.is_made_by(event.id) { stroke.end() }
  if @pointers.lift(event) and event.button == 0 and hand.tool == :drop { tap(event) }
}

fn cancel(event: PointerEvent) {
  if stroke.is_made_by(event.id) { stroke.interrupt() }
  @pointers.cancel(event)
}

// A finger can't hover, so its first tap on a cup only previews it.
fn tap(event: PointerEvent) {
  previewed = pointed_cup()
  point_to(event)
  if not event.touch or pointed_cup() == previewed { drop_handful() }
}

fn drop_handful() {
  if cup_to_drop_in() is some(cup) { orders.ask(:drop(cup, handful.size)) }
}

// Drops the handful in the ringed cup, or fills or empties it.
pub fn use_tool() {
  drop_handful()
  if pointed_cup() is some(cup) { hand.apply(hand.tool, :cup(cup)) }
}

// Moves the ring to the next cup. If it wasn't on one, it starts in the middle of the view.
pub fn step(direction: Direction, draws: Bool) {
  cup = pointed_cup() else return choose(middle_cup())
  next = grid.neighbor(cup, direction) else return
  if draws { hand.apply(hand.tool, :step(cup, next)) }
  choose(if next < grid.cup_count { next } else { cup })
}

// If the middle of the view is off the wall, this is the middle of the wall.
fn middle_cup() -> Place {
  shown = current_camera().visible()
  scene.cup_near(shown.top_left + shown.size / 2)
    else grid.place_at(grid.columns / 2, grid.rows / 2)
}

fn choose(cup: Place) {
  @pointer = :on_cup(cup)
  bring_into_view(cup)
}

pub fn bring_into_view(cup: Place) {
  @framing = current_camera().zoom_showing(scene.center_of(cup))
}

fn press_key(event: KeyEvent) {
  if gestures.key(event, current_camera().width, current_camera().height) is some(motion) {
    follow(motion)
  }
}

pub view Stage(children: view()) {
  <div class="stage">
    <canvas
      role="img"
      aria-label="A wall of tipping cups, with a screw that lifts marbles to the top of it"
      class.drawing={hand.tool != :drop}
      tabindex="0"
      on.mount={open_on(element)}
      on.pointerdown={press(event)}
      on.pointermove={move(event)}
      on.pointerup={lift(event)}
      on.pointercancel={cancel(event)}
      on.contextmenu={event.prevent_default()}
      on.pointerleave={leave(event)}
      on.wheel.prevent={follow(gestures.wheel(event, always_zooms: true))}
      on.keydown={press_key(event)}
    ></canvas>
    <Buttons
      can_zoom_in={@framing.scale < max_zoom}
      can_zoom_out={@framing.scale > 1.0}
      on.zoom={zoom_by(value)}
    />
    children()
  </div>
}
