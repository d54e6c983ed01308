// Puts a ready-made layout or a set-up on the wall, and asks first if that would lose the builder's
// own layout.
import widgets/dialog
import ../drawing { Drawing }
import ../patterns { Pattern }
import ../set_up { SetUp }
import ./orders { Order }
import ./shelf
import ./workshop

type Choice = ready_made(Pattern) | set_up(SetUp)

// Only the menu of layouts calls this, and the question covers that, so a second call is a slip.
pub action load(pattern: Pattern) {
  skip if running

  await put_on_wall(:ready_made(pattern), pattern.title)
}

// An address can be visited while the question is up. It only opens once, so skipping it would lose
// it, and it takes the earlier set-up's place. `title` is what the question calls the set-up.
pub action open(set_up: SetUp, title: Text) {
  restart if running

  await put_on_wall(:set_up(set_up), title)
}

fn put_on_wall(choice: Choice, title: Str) {
  (drawing, order) = match choice {
    :ready_made(pattern) => (Drawing.of(pattern), Order.start_over)
    :set_up(set_up) => (copy set_up.drawing, Order.open(set_up.arrangement))
  }

  workshop.end_stroke_and_catch_up()
  asks = must_ask(choice, workshop.drawn)
  if asks and not await agrees_to_replace(title) { return }
  workshop.replace_with(drawing, was_asked: asks)
  orders.ask(order)
}

// A ready-made layout can always be had again, so it goes unasked. A builder goes to and fro among
// set-ups, so those also don't ask about a layout that's kept, or that they'd leave as it is. That
// allowance is for set-ups alone: choosing a ready-made layout asks even if the drawn one is kept.
fn must_ask(choice: Choice, drawn: Drawing) -> Bool {
  match choice {
    :ready_made(_) => not drawn.is_ready_made()
    :set_up(set_up) =>
      not (drawn == set_up.drawing or drawn.is_ready_made() or shelf.has_layout(drawn))
  }
}

fn agrees_to_replace(title: Str) -> Bool {
  await dialog.confirm(
    "Replace your layout with {title}?",
    detail: "Undo can bring yours back, but not once you've left or reloaded the page, "
      + "or drawn or changed the layout in another tab.",
    accept: "Replace",
    is_destructive: true,
  )
}
