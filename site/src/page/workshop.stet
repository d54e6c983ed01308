// The layout as the builder has drawn it, and each change to it, which is a step of Undo.
import shading { Vec2 }
import ../drawing { Drawing }
import ../history { History }
import ../rules/layout { Place }
import ../tools { Tool }
import ./saved_layout
import ./stroke

pub var drawn = saved_layout.read()

var history = History<Drawing>.new()

pub live can_undo = @history.can_undo()
pub live can_redo = @history.can_redo()

// Going back to any of this tab's earlier layouts would erase what the other has drawn.
pub fn follow_other_tab() {
  @drawn = saved_layout.read()
  stroke.abandon()
  @history = History<Drawing>.new()
}

// Every change begins with this. A stroke that's under way becomes a step of its own, and the
// change is made to the newest layout that any tab has saved.
pub fn end_stroke_and_catch_up() {
  stroke.end()
  saved_layout.catch_up()
}

// A stroke's lines show at once, but they're only saved, as one step, by `record_stroke`.
pub fn draw_line(tool: Tool, from: Vec2, to: Vec2) { @drawn.stroke(tool, from, to) }

pub fn record_stroke(take before: Drawing) {
  if before == @drawn { return }
  @history.record(before)
  saved_layout.save(@drawn)
}

pub fn draw_step(tool: Tool, cup: Place, next: Place) {
  end_stroke_and_catch_up()
  @history.change(edit @drawn, it => it.step(tool, cup, next))
  saved_layout.save(@drawn)
}

pub fn undo() {
  end_stroke_and_catch_up()
  if @history.undo(edit @drawn) { saved_layout.save(@drawn) }
}

pub fn redo() {
  end_stroke_and_catch_up()
  if @history.redo(edit @drawn) { saved_layout.save(@drawn) }
}

// If the builder was asked, Undo keeps the old layout for good. Another tab may have drawn while
// the question was up, and then it's that layout which Undo has to bring back.
pub fn replace_with(drawing: Drawing, was_asked: Bool) {
  end_stroke_and_catch_up()
  if was_asked { @history.pin_present() }
  @history.change(edit @drawn, it => it = drawing)
  saved_layout.save(@drawn)
}
