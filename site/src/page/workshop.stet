// The layout as the builder has drawn it, with its tools and its history.
import icons { Icon }
import shading { Vec2 }
import storage
import extra/undo
import widgets/dialog
import ../drawing { Drawing }
import ../patterns { Pattern }
import ../rules/layout { Place }
import ../tools { Tool }
import ./engine

// The fingers of a pinch land within this time of each other.
const pinch_lag = 300ms

// `reached` is the point of the scene that the tool has got to.
data Stroke { before: Drawing, reached: Vec2, began: MonotonicTime }

live saved = storage.slot<Text>(
  "layout",
  Drawing.of(:terraces).to_text(),
  from_text: if_readable,
  to_text: as_written,
  on.outside_change: follow_other_tab(),
)

pub var drawn = saved_drawing()
pub var tool = Tool.drop

var history = undo.History<Drawing>.new(max_steps: 100)
var stroke: Stroke? = none

pub live is_stroking = @stroke is not none

fn if_readable(text: Str) -> Text? { Drawing.read(text)?.to_text() }
fn as_written(text: Text) -> Text { text }

fn saved_drawing() -> Drawing {
  Drawing.read(@saved.value) else panic("the slot holds a layout")
}

fn save() { @saved.set(@drawn.to_text()) }

// Going back to any of this tab's earlier layouts would erase what the other has drawn.
fn follow_other_tab() {
  @drawn = saved_drawing()
  @stroke = none
  @history.clear()
}

// Every change starts from the newest layout. A tab that was frozen may not have heard of it.
fn catch_up() {
  end_stroke()
  @saved.read_again()
}

pub fn pick(chosen: Tool) { @tool = chosen }

pub fn begin_stroke(point: Vec2) {
  catch_up()
  @stroke = Stroke { before: @drawn, reached: point, began: Clock.monotonic() }
  continue_stroke(point)
}

pub fn continue_stroke(point: Vec2) {
  if edit @stroke is some(current)
      and (point - current.reached).length() >= @tool.shortest_stroke() {
    @drawn.stroke(@tool, current.reached, point)
    current.reached = point
  }
}

pub fn end_stroke() {
  finished = @stroke.take() else return
  if finished.before == @drawn { return }
  @history.record(finished.before)
  save()
}

// A stroke that has only just begun was never meant as one. Any other is kept as far as it got.
pub fn interrupt_stroke() {
  if @stroke is some(current) and Clock.monotonic() - current.began < pinch_lag {
    @drawn = current.before
  }

  end_stroke()
}

pub fn draw_between(cup: Place, next: Place) {
  catch_up()
  in_hand = @tool
  @history.change(edit @drawn, it => it.step(in_hand, cup, next))
  save()
}

pub fn step_back() {
  catch_up()
  if @history.undo(edit @drawn) { save() }
}

pub fn step_forward() {
  catch_up()
  if @history.redo(edit @drawn) { save() }
}

pub action load(pattern: Pattern) {
  skip if running

  catch_up()
  if not @drawn.is_ready_made() and not await agrees_to_replace(pattern) { return }
  @history.change(edit @drawn, it => it = Drawing.of(pattern))
  save()
  engine.ask(:start_over)
}

fn agrees_to_replace(pattern: Pattern) -> Bool {
  await dialog.confirm(
    "Replace your layout with {pattern.title}?",
    detail: "Undo can bring yours back, but not once you've left or reloaded the page.",
    accept: "Replace",
    is_destructive: true,
  )
}

table label(of: Tool) -> Str {
  :drop  => "Drop"
  :link  => "Link"
  :route => "Route"
  :comb  => "Comb"
  :cut   => "Cut"
}

table icon(of: Tool) -> icons.Drawing {
  :drop  => icons.circle_dot
  :link  => icons.spline
  :route => icons.route
  :comb  => icons.wind
  :cut   => icons.scissors
}

pub view Toolbox() {
  <div class="row">
    <div class="segmented tools" role="group" aria-label="Tool">
      for choice in Tool.all {
        <button aria-pressed={@tool == choice} on.click={pick(choice)}>
          <Icon name={icon(choice)}/>
          {label(choice)}
        </button>
      }
    </div>
    <div class="history">
      <button
        class="ghost icon"
        aria-label="Undo"
        data-tip="Undo"
        disabled={not @history.can_undo()}
        on.click={step_back()}
      >
        <Icon name={icons.undo_2}/>
      </button>
      <button
        class="ghost icon"
        aria-label="Redo"
        data-tip="Redo"
        disabled={not @history.can_redo()}
        on.click={step_forward()}
      >
        <Icon name={icons.redo_2}/>
      </button>
    </div>
  </div>
}
