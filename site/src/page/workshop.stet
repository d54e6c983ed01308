// The layout as the builder has drawn it, with its tools and its history.
import icons { Icon }
import shading { Vec2 }
import storage
import widgets/dialog
import ../drawing { Drawing }
import ../history { History }
import ../patterns { Pattern }
import ../rules/grid
import ../rules/layout { Place }
import ../set_up { SetUp }
import ../tools { Tool }
import ./engine
import ./handful { HandfulPicker }
import ./shelf

// The fingers of a pinch land within this time of each other.
const pinch_lag = 300ms

// A straight part of a stroke, with the tool that was in hand for it.
data Leg { tool: Tool, from: Vec2, to: Vec2 }

data Stroke {
  // The id of the finger, mouse or pen that began it.
  pointer: Int,
  before: Drawing,
  // The point of the scene that the tool has got to.
  reached: Vec2,
  // Any tool can move marbles, which can't be taken back. So a finger's legs are held while it may
  // start a pinch.
  may_pinch: Bool,
  held: List<Leg> = [],
}

live saved = storage.slot<Text>(
  "layout",
  Drawing.of(:terraces).to_text(),
  from_text: if_readable,
  to_text: as_written,
  on.outside_change: follow_other_tab(),
)

pub var drawn = saved_drawing()
pub var tool = Tool.drop

var history = History<Drawing>.new()
var stroke: Stroke? = none

pub live is_stroking = @stroke is not none

fn if_readable(text: Str) -> Text? { Drawing.read(text)?.to_text() }
fn as_written(text: Text) -> Text { text }

fn saved_drawing() -> Drawing {
  Drawing.read(@saved.value) else panic("the slot holds a layout")
}

fn save() { @saved.set(@drawn.to_text()) }

// Going back to any of this tab's earlier layouts would erase what the other has drawn.
fn follow_other_tab() {
  @drawn = saved_drawing()
  @stroke = none
  @history = History<Drawing>.new()
}

// Every change starts from the newest layout. A tab that was frozen may not have heard of it.
fn catch_up() {
  end_stroke()
  @saved.read_again()
}

pub fn pick(chosen: Tool) { @tool = chosen }

pub fn is_stroking_with(pointer: Int) -> Bool { @stroke?.pointer == pointer }

pub fn begin_stroke(pointer: Int, point: Vec2, is_finger: Bool) {
  catch_up()
  @stroke = Stroke { pointer, before: @drawn, reached: point, may_pinch: is_finger }
  continue_stroke(point)
}

pub fn continue_stroke(point: Vec2) {
  if edit @stroke is some(current)
      and (point - current.reached).length() >= @tool.shortest_stroke() {
    leg = Leg { tool: @tool, from: current.reached, to: point }
    current.reached = point
    if current.may_pinch { current.held.push(leg) } else { carry_out(leg) }
  }
}

fn carry_out(leg: Leg) {
  if leg.tool.redraws() {
    @drawn.stroke(leg.tool, leg.from, leg.to)
  } else {
    move_marbles(leg.tool, tools.cups_crossed(leg.from, leg.to))
  }
}

fn move_marbles(in_hand: Tool, cups: [Place]) {
  match in_hand {
    :fill => engine.ask(:fill(cups))
    :empty => engine.ask(:empty(cups))
    else => {}
  }
}

pub fn work_on(cups: [Place]) { move_marbles(@tool, cups) }

task wait_out_pinch {
  run while @stroke?.may_pinch == true

  await sleep(pinch_lag)
  release_legs()
}

fn release_legs() {
  if edit @stroke is some(current) {
    current.may_pinch = false
    for leg in replace(edit current.held, []) { carry_out(leg) }
  }
}

pub fn end_stroke() {
  release_legs()
  finished = @stroke.take() else return
  if finished.before == @drawn { return }
  @history.record(finished.before)
  save()
}

// A stroke that's still held was never meant as one. Any other is kept as far as it got.
pub fn interrupt_stroke() {
  if edit @stroke is some(current) { current.held.clear() }
  end_stroke()
}

pub fn draw_between(cup: Place, next: Place) {
  if not @tool.redraws() {
    return work_on([cup, next].filter(place => place < grid.cup_count))
  }

  catch_up()
  in_hand = @tool
  @history.change(edit @drawn, it => it.step(in_hand, cup, next))
  save()
}

pub fn step_back() {
  catch_up()
  if @history.undo(edit @drawn) { save() }
}

pub fn step_forward() {
  catch_up()
  if @history.redo(edit @drawn) { save() }
}

pub action load(pattern: Pattern) {
  skip if running

  catch_up()
  is_safe = @drawn.is_ready_made()
  if not is_safe and not await agrees_to_replace(pattern.title) { return }
  replace_with(Drawing.of(pattern), was_asked: not is_safe)
  engine.ask(:start_over)
}

// `title` is what the question calls the set-up.
pub action open(set_up: SetUp, title: Text) {
  restart if running

  catch_up()
  is_safe = @drawn == set_up.drawing or @drawn.is_ready_made() or shelf.has_layout(@drawn)
  if not is_safe and not await agrees_to_replace(title) { return }
  replace_with(set_up.drawing, was_asked: not is_safe)
  engine.open(set_up.arrangement)
}

// Another tab may have drawn while the question was up, and Undo has to bring that back.
fn replace_with(drawing: Drawing, was_asked: Bool) {
  catch_up()
  if was_asked { @history.pin_present() }
  @history.change(edit @drawn, it => it = drawing)
  save()
}

fn agrees_to_replace(title: Str) -> Bool {
  await dialog.confirm(
    "Replace your layout with {title}?",
    detail: "Undo can bring yours back, but not once you've left or reloaded the page, "
      + "or drawn or changed the layout in another tab.",
    accept: "Replace",
    is_destructive: true,
  )
}

table label(of: Tool) -> Str {
  :drop  => "Drop"
  :link  => "Link"
  :route => "Route"
  :comb  => "Comb"
  :cut   => "Cut"
  :fill  => "Fill"
  :empty => "Empty"
}

table icon(of: Tool) -> icons.Drawing {
  :drop  => icons.circle_dot
  :link  => icons.spline
  :route => icons.route
  :comb  => icons.wind
  :cut   => icons.scissors
  :fill  => icons.paint_bucket
  :empty => icons.eraser
}

pub view Tools(choices: [Tool], ...div) {
  <div class="segmented tools" role="group" ...>
    for choice in choices {
      <button aria-pressed={@tool == choice} on.click={pick(choice)}>
        <Icon name={icon(choice)}/>
        {label(choice)}
      </button>
      if choice == :drop { <HandfulPicker/> }
    }
  </div>
}

pub view Toolbox(children: view()) {
  <div class="row">
    <Tools aria-label="Drawing tool" choices={Tool.all.filter(choice => choice.redraws())}/>
    <div class="history">
      <button
        class="ghost icon"
        aria-label="Undo"
        data-tip="Undo"
        disabled={not @history.can_undo()}
        on.click={step_back()}
      >
        <Icon name={icons.undo_2}/>
      </button>
      <button
        class="ghost icon"
        aria-label="Redo"
        data-tip="Redo"
        disabled={not @history.can_redo()}
        on.click={step_forward()}
      >
        <Icon name={icons.redo_2}/>
      </button>
    </div>
    children()
  </div>
}
