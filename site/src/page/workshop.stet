// The layout as the builder has drawn it, with its tools and its history.
import icons { Icon }
import shading { Vec2 }
import extra/undo
import widgets/toasts
import ../drawing { Drawing }
import ../patterns { Pattern }
import ../tools { Tool }
import ./engine

const storage_key = "layout"

// `reached` is the point of the scene that the tool has got to.
data Stroke { before: Drawing, reached: Vec2 }

pub var drawn = saved_drawing() else Drawing.of(:terraces)
pub var tool = Tool.drop

var history = undo.History<Drawing>.new(max_steps: 100)
var stroke: Stroke? = none

pub live is_stroking = @stroke is not none

fn saved_drawing() -> Drawing? { Drawing.read(try Storage.get(:local, storage_key)) }

fn save() {
  if not Storage.set(:local, storage_key, @drawn.to_text()) {
    toasts.show("This browser wouldn't save your layout.", kind: :warning)
  }
}

pub fn pick(chosen: Tool) { @tool = chosen }

pub fn begin_stroke(point: Vec2) {
  end_stroke()
  @stroke = Stroke { before: @drawn, reached: point }
  continue_stroke(point)
}

pub fn continue_stroke(point: Vec2) {
  if edit @stroke is some(current)
      and (point - current.reached).length() >= @tool.shortest_stroke() {
    @drawn.stroke(@tool, current.reached, point)
    current.reached = point
  }
}

pub fn end_stroke() {
  finished = @stroke.take() else return
  if finished.before == @drawn { return }
  @history.record(finished.before)
  save()
}

pub fn cancel_stroke() {
  if @stroke.take() is some(canceled) { @drawn = canceled.before }
}

pub fn step_back() {
  end_stroke()
  @history.undo(edit @drawn)
  save()
}

pub fn step_forward() {
  end_stroke()
  @history.redo(edit @drawn)
  save()
}

pub fn load(pattern: Pattern) {
  end_stroke()
  @history.change(edit @drawn, it => it = Drawing.of(pattern))
  save()
  engine.ask(:start_over)
}

table label(of: Tool) -> Str {
  :drop  => "Drop"
  :link  => "Link"
  :route => "Route"
  :comb  => "Comb"
  :cut   => "Cut"
}

table icon(of: Tool) -> icons.Drawing {
  :drop  => icons.circle_dot
  :link  => icons.spline
  :route => icons.route
  :comb  => icons.wind
  :cut   => icons.scissors
}

pub view Toolbox() {
  <div class="row">
    <div class="segmented" role="group" aria-label="Tool">
      for choice in Tool.all {
        <button aria-pressed={@tool == choice} on.click={pick(choice)}>
          <Icon name={icon(choice)}/>
          {label(choice)}
        </button>
      }
    </div>
    <button
      class="ghost icon"
      aria-label="Undo"
      data-tip="Undo"
      disabled={not @history.can_undo()}
      on.click={step_back()}
    >
      <Icon name={icons.undo_2}/>
    </button>
    <button
      class="ghost icon"
      aria-label="Redo"
      data-tip="Redo"
      disabled={not @history.can_redo()}
      on.click={step_forward()}
    >
      <Icon name={icons.redo_2}/>
    </button>
  </div>
}
