// Tells the builder when the rack hasn't enough marbles for a drop, Top up or Fill.
import widgets/toasts
import ../rules/layout { Place }
import ./stroke

pub fn tell_of_empty_rack() { toasts.show("The rack has no marbles to spare.") }

pub fn tell_of_short_drop(marbles: Int) { toasts.show(describe_short_drop(marbles)) }

fn describe_short_drop(marbles: Int) -> Text {
  "Only {marbles.with_noun("marble was", "marbles were")} dropped, because the rack had no more."
}

expect describe_short_drop(1) == "Only 1 marble was dropped, because the rack had no more."

pub fn tell_of_short_cups(cups: Int) {
  toasts.show(
    "{cups.with_noun("cup is", "cups are")} still short, because there are no more spares. "
      + "The rack keeps its last marbles for the screw."
  )
}

// The cups that Fill has left short. A stroke gets one message for them all, when it has ended.
var unfilled = Set<Place>()

pub fn note_unfilled(cups: [Place]) {
  for cup in cups { @unfilled.add(cup) }
}

pub fn tell_of_unfilled() {
  if stroke.is_under_way or @unfilled.is_empty() { return }
  tell_of_short_cups(@unfilled.size)
  @unfilled.clear()
}
