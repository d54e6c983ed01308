// Runs the world, and draws it on each frame.
import browser
import gpu
import graphics
import widgets/toasts
import ../arrangement { Arrangement }
import ../draw/painter { Hand, Painter }
import ../eddies { Eddy }
import ../music
import ../report { Report }
import ../rules/layout { Layout, Place }
import ../rules/machine { Handful, Trip }
import ../set_up { SetUp }
import ../world { Controls, World }
import ./chimes
import ./dials
import ./hand
import ./stage
import ./stroke
import ./workshop

const head_start_seconds = 18

// The world belongs to the task that plays it, so a handler leaves an order for the next frame.
pub type Order =
  | drop(Place, Handful)
  | top_up
  | fill(List<Place>)
  | empty(List<Place>)
  | rewind
  | open(Arrangement)
  | start_over

var orders: List<Order> = []

pub fn ask(order: Order) {
  // These give each cup an exact number of marbles, which the screw would soon spoil.
  if order is :rewind | :open(_) { dials.stop_screw() }
  @orders.push(order)
}

pub fn rewind() {
  if not @latest.can_rewind and not @orders.any(order => order is :drop(_, _)) { return }
  ask(:rewind)
}

// This is kept ready, since a browser may only let the page copy it straight after a click.
var arranged: Arrangement? = none

pub fn current_set_up() -> SetUp {
  await until @orders.is_empty() and @arranged is not none
  SetUp { drawing: workshop.drawn, arrangement: @arranged else panic("it has been waited for") }
}

// A marble from the last drop, while its cascade runs and the pointer stays on its cup.
var watched: Trip? = none

// The cups that Fill has left short in the stroke that's under way.
var unfilled = Set<Place>()

pub var latest = Report {}

// The layout that was last searched for an eddy, and what was found there.
var searched: Layout? = none
var found: Eddy? = none

// A stroke that's under way may have stranded a cup since, and then only that is shown.
pub live eddy: Eddy? = if @latest.stranded_cups > 0 { none } else { @found }

// This is none until the browser has answered.
pub var has_gpu: Bool? = none

// A browser may take its GPU away, as after a long sleep, and then have none for a while.
var gpus_lost = 0

task find_gpu {
  loop {
    @has_gpu = await gpu.start()
    if @has_gpu == true {
      await gpu.lost()
      @has_gpu = none
      @gpus_lost += 1
    }

    await sleep(2s)
  }
}

// Only the painter keeps anything on the GPU, so the world outlasts the loss of one.
task play {
  var world = new_world()
  loop {
    _ = await Window.next_frame()
    if @has_gpu == true and stage.canvas is some(canvas) {
      await play_on(canvas, edit world)
    } else if not @orders.is_empty() or @arranged is none {
      // The wall stands still, but its set-up can be opened, kept and shared.
      follow_orders(edit world)
      @arranged = world.arrangement()
    }
  }
}

// A new wall has already been running for a while, so that there's something to watch at once.
fn new_world() -> World {
  var world = World(workshop.drawn.layout, Random.below(1_000_000))
  for _ in 0..head_start_seconds {
    world.advance(1.0, Controls { ..dials.controls, speed: 1.0 })
  }

  world
}

fn play_on(canvas: HTMLCanvasElement, edit world: World) {
  var painter = Painter(world)
  lost_before = @gpus_lost
  var last_frame = await Window.next_frame()
  loop {
    now = await Window.next_frame()
    if @gpus_lost != lost_before { return }

    // A hidden tab gets no frames, so the gap is limited.
    update(edit world, min((now - last_frame) / 1000.0, 0.1))
    last_frame = now
    graphics.resize_to_display(canvas)
    cursor = Hand { tool: hand.tool, point: stage.pointed_at() }
    painter.draw(canvas, stage.current_camera().visible(), world, @eddy, cursor)
  }
}

fn update(edit world: World, seconds: F64) {
  // The wall is redrawn before it runs, and the preview is made last, with the same controls.
  claim before World.advance(_, _, _) { World.redraw called and not World.preview called }
  claim before carry_out(_, _) { World.redraw called and not World.preview called }
  claim before World.preview(_, _, chosen) { World.advance(controls: chosen) called }

  // When no marble is rolling, the Drop tool previews the cup that it's pointing at.
  claim before World.preview(shown, cup, _) {
    not shown.machine.trips.is_empty() or stage.cup_to_drop_in returned cup
  }

  controls = dials.controls
  follow_orders(edit world)
  tips = world.advance(seconds, controls)
  if music.note_for(tips) is some(note) { chimes.ring(note) }
  world.preview(cup_to_preview(world), controls)
  @latest = Report.of(world)
  @arranged = world.arrangement()
  look_for_eddy()
  tell_of_unfilled()
}

fn follow_orders(edit world: World) {
  world.redraw(workshop.drawn.layout)
  for order in replace(edit @orders, []) { carry_out(order, edit world) }
}

fn tell_of_unfilled() {
  if stroke.is_under_way or @unfilled.is_empty() { return }
  toasts.show(describe_shortage(@unfilled.size))
  @unfilled.clear()
}

// A stroke changes the layout on nearly every frame, so to keep it smooth, this waits for its end.
fn look_for_eddy() {
  if stroke.is_under_way or @searched == workshop.drawn.layout { return }
  @searched = workshop.drawn.layout
  @found = eddies.find(workshop.drawn.layout)
}

// The next preview would cover the cascade that was just started, so it waits.
fn cup_to_preview(world: World) -> Place? {
  cup = stage.cup_to_drop_in()
  if @watched is some(dropped)
      and dropped.to == cup
      and world.machine.trips.any(trip => trip.cascade == dropped.cascade) {
    return none
  }

  @watched = none
  cup
}

fn carry_out(order: Order, edit world: World) {
  match order {
    :drop(cup, handful) => {
      if world.machine.rack.queue.is_empty() { toasts.show("The rack has no marbles to spare.") }
      dropped = world.drop(cup, handful: handful)
      if 0 < dropped.size < handful { toasts.show(describe_short_drop(dropped.size)) }
      @watched = dropped.last()
    }
    :top_up => {
      left_short = world.top_up()
      if left_short > 0 { toasts.show(describe_shortage(left_short)) }
    }
    :fill(cups) => for cup in world.fill(cups) { @unfilled.add(cup) }
    :empty(cups) => world.empty(cups)
    :rewind => {
      world.rewind()
      show_start(world)
    }
    :open(arrangement) => {
      world.open(arrangement)
      show_start(world)
    }
    :start_over => {
      world = new_world()
      @watched = none
    }
  }
}

// Once the marbles are put back, there's no cascade left to watch.
fn show_start(world: World) {
  @watched = none
  if world.start is some(cup) { stage.bring_into_view(cup) }
}

fn describe_short_drop(marbles: Int) -> Text {
  "Only {marbles.with_noun("marble was", "marbles were")} dropped, because the rack had no more."
}

expect describe_short_drop(1) == "Only 1 marble was dropped, because the rack had no more."

fn describe_shortage(cups: Int) -> Text {
  "{cups.with_noun("cup is", "cups are")} still short, because there are no more spares. "
    + "The rack keeps its last marbles for the screw."
}
