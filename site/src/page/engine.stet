// Finds the GPU, and runs the world and draws it on each frame.
import browser
import gpu
import graphics
import ../arrangement { Arrangement }
import ../draw/painter { Hand, Painter }
import ../music
import ../report { Report }
import ../set_up { SetUp }
import ../world { Controls, World }
import ./chimes
import ./dials
import ./eddy_search
import ./hand
import ./orders
import ./shortages
import ./stage
import ./watching
import ./workshop

const head_start_seconds = 18

pub var latest = Report {}

// This is kept ready, since a browser may only let the page copy it straight after a click.
var arranged: Arrangement? = none

pub fn current_set_up() -> SetUp {
  await until not orders.are_waiting() and @arranged is not none
  SetUp { drawing: workshop.drawn, arrangement: @arranged else panic("it has been waited for") }
}

// This is none until the browser has answered.
pub var has_gpu: Bool? = none

// A browser may take its GPU away, as after a long sleep, and then have none for a while.
var gpus_lost = 0

task find_gpu {
  loop {
    @has_gpu = await gpu.start()
    if @has_gpu == true {
      await gpu.lost()
      @has_gpu = none
      @gpus_lost += 1
    }

    await sleep(2s)
  }
}

// Only the painter keeps anything on the GPU, so the world outlasts the loss of one.
task play {
  var world = new_world()
  loop {
    _ = await Window.next_frame()
    if @has_gpu == true and stage.canvas is some(canvas) {
      await play_on(canvas, edit world)
    } else if orders.are_waiting() or @arranged is none {
      // The wall stands still, but its set-up can be opened, kept and shared.
      follow_orders(edit world)
      @arranged = world.arrangement()
    }
  }
}

// A new wall has already been running for a while, so that there's something to watch at once.
pub fn new_world() -> World {
  var world = World(workshop.drawn.layout, Random.below(1_000_000))
  for _ in 0..head_start_seconds {
    world.advance(1.0, Controls { ..dials.controls, speed: 1.0 })
  }

  world
}

fn play_on(canvas: HTMLCanvasElement, edit world: World) {
  var painter = Painter(world)
  lost_before = @gpus_lost
  var last_frame = await Window.next_frame()
  loop {
    now = await Window.next_frame()
    if @gpus_lost != lost_before { return }

    // A hidden tab gets no frames, so the gap is limited.
    update(edit world, min((now - last_frame) / 1000.0, 0.1))
    last_frame = now
    graphics.resize_to_display(canvas)
    cursor = Hand { tool: hand.tool, point: stage.pointed_at() }
    painter.draw(canvas, stage.current_camera().visible(), world, eddy_search.eddy, cursor)
  }
}

fn update(edit world: World, seconds: F64) {
  // The wall is redrawn before it runs, and the preview is made last, with the same controls.
  claim before World.advance(_, _, _) { World.redraw called and not World.preview called }
  claim before orders.carry_out(_, _) { World.redraw called and not World.preview called }
  claim before World.preview(_, _, chosen) { World.advance(controls: chosen) called }

  // When no marble is rolling, the Drop tool previews the cup that it's pointing at.
  claim before World.preview(shown, cup, _) {
    not shown.machine.trips.is_empty() or stage.cup_to_drop_in returned cup
  }

  controls = dials.controls
  follow_orders(edit world)
  tips = world.advance(seconds, controls)
  if music.note_for(tips) is some(note) { chimes.ring(note) }
  world.preview(watching.cup_to_preview(world), controls)
  @latest = Report.of(world)
  @arranged = world.arrangement()
  eddy_search.update()
  shortages.tell_of_unfilled()
}

fn follow_orders(edit world: World) {
  world.redraw(workshop.drawn.layout)
  for order in orders.take_all() { orders.carry_out(order, edit world) }
}
