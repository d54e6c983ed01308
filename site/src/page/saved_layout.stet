// The layout as the browser has saved it, which all of its tabs share.
import storage
import ../drawing { Drawing }
import ./workshop

live slot = storage.slot<Text>(
  "layout",
  Drawing.of(:terraces).to_text(),
  from_text: if_readable,
  to_text: as_written,
  on.outside_change: workshop.follow_other_tab(),
)

fn if_readable(text: Str) -> Text? { Drawing.read(text)?.to_text() }
fn as_written(text: Text) -> Text { text }

pub fn read() -> Drawing {
  Drawing.read(@slot.value) else panic("the slot holds a layout")
}

pub fn save(drawing: Drawing) { @slot.set(drawing.to_text()) }

// A tab that was frozen may not have heard of another's change. This has the workshop follow it.
pub fn catch_up() { @slot.read_again() }
