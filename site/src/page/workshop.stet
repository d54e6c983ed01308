// The layout as the builder has drawn it, with its history.
import shading { Vec2 }
import storage
import widgets/dialog
import ../drawing { Drawing }
import ../history { History }
import ../patterns { Pattern }
import ../rules/layout { Place }
import ../set_up { SetUp }
import ../tools { Tool }
import ./engine
import ./shelf
import ./stroke

live saved = storage.slot<Text>(
  "layout",
  Drawing.of(:terraces).to_text(),
  from_text: if_readable,
  to_text: as_written,
  on.outside_change: follow_other_tab(),
)

pub var drawn = saved_drawing()

var history = History<Drawing>.new()

pub live can_undo = @history.can_undo()
pub live can_redo = @history.can_redo()

fn if_readable(text: Str) -> Text? { Drawing.read(text)?.to_text() }
fn as_written(text: Text) -> Text { text }

fn saved_drawing() -> Drawing {
  Drawing.read(@saved.value) else panic("the slot holds a layout")
}

fn save() { @saved.set(@drawn.to_text()) }

// Going back to any of this tab's earlier layouts would erase what the other has drawn.
fn follow_other_tab() {
  @drawn = saved_drawing()
  stroke.abandon()
  @history = History<Drawing>.new()
}

// Every change begins with this. A stroke that's under way becomes a step of its own, and the
// change is made to the newest layout, which a tab that was frozen may not have heard of.
pub fn end_stroke_and_catch_up() {
  stroke.end()
  @saved.read_again()
}

// A stroke's lines show at once, but they're only saved, as one step, by `record_stroke`.
pub fn draw_line(tool: Tool, from: Vec2, to: Vec2) { @drawn.stroke(tool, from, to) }

pub fn record_stroke(take before: Drawing) {
  if before == @drawn { return }
  @history.record(before)
  save()
}

pub fn draw_step(tool: Tool, cup: Place, next: Place) {
  end_stroke_and_catch_up()
  @history.change(edit @drawn, it => it.step(tool, cup, next))
  save()
}

pub fn undo() {
  end_stroke_and_catch_up()
  if @history.undo(edit @drawn) { save() }
}

pub fn redo() {
  end_stroke_and_catch_up()
  if @history.redo(edit @drawn) { save() }
}

pub action load(pattern: Pattern) {
  skip if running

  end_stroke_and_catch_up()
  is_safe = @drawn.is_ready_made()
  if not is_safe and not await agrees_to_replace(pattern.title) { return }
  replace_with(Drawing.of(pattern), was_asked: not is_safe)
  engine.ask(:start_over)
}

// `title` is what the question calls the set-up.
pub action open(set_up: SetUp, title: Text) {
  restart if running

  end_stroke_and_catch_up()
  is_safe = @drawn == set_up.drawing or @drawn.is_ready_made() or shelf.has_layout(@drawn)
  if not is_safe and not await agrees_to_replace(title) { return }
  replace_with(set_up.drawing, was_asked: not is_safe)
  engine.open(set_up.arrangement)
}

// Another tab may have drawn while the question was up, and Undo has to bring that back.
fn replace_with(drawing: Drawing, was_asked: Bool) {
  end_stroke_and_catch_up()
  if was_asked { @history.pin_present() }
  @history.change(edit @drawn, it => it = drawing)
  save()
}

fn agrees_to_replace(title: Str) -> Bool {
  await dialog.confirm(
    "Replace your layout with {title}?",
    detail: "Undo can bring yours back, but not once you've left or reloaded the page, "
      + "or drawn or changed the layout in another tab.",
    accept: "Replace",
    is_destructive: true,
  )
}
