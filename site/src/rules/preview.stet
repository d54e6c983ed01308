// What a drop would tip, which is worked out by running copies of the tally to their ends.
import ./layout { Place }
import ./tally { Tally, order_does_not_matter }

// A cup tips `anyway` if marbles that are already rolling will tip it, and the drop adds no tip.
pub type Fate = stays | tips | tips_anyway

// A copy of the tally that's being run to its end.
type Trial { tally: Tally, is_done: Bool = false }
  claim if @is_done { @tally.is_settled() }

spec fn Trial.sweeps_left(self) -> Int {
  if @is_done { 0 } else { @tally.energy() + 1 }
}

fn Trial.sweep(edit self) {
  claim @tally.starts_like(old @tally)
  claim if @tally.layout.drains() { @sweeps_left() <= max(old @sweeps_left() - 1, 0) }

  if not @is_done { @is_done = not @tally.sweep() }
}

pub type Preview {
  pub readonly cup: Place,
  // How many marbles the drop has.
  pub readonly marbles: Size,
  with_drop: Trial,
  without: Trial,
}
  claim @with_drop.tally.has_more(@without.tally, @cup, @marbles)

pub fn Preview.new(now: Tally, cup: Place, marbles: Size) -> Preview {
  require cup < now.load.size
  claim result.is_of(now, cup, marbles)

  var tally = now
  tally.add(cup, count: marbles)
  Preview { cup, marbles, with_drop: Trial { tally }, without: Trial { tally: now } }
}

// A preview stays good while the wall runs, until a marble is added or a chute is redrawn.
pub fn Preview.applies_to(self, now: Tally) -> Bool { @without.tally.starts_like(now) }

pub fn Preview.is_of(self, now: Tally, cup: Place, marbles: Size) -> Bool {
  @cup == cup and @marbles == marbles and @applies_to(now)
}

// Lifts can make a cascade last almost for ever, so the work is done a few sweeps at a time.
pub fn Preview.work(edit self, sweeps: Size) {
  claim @has_worked(old self, sweeps)

  for done in 0..sweeps {
    invariant @has_worked(old self, done)

    @with_drop.sweep()
    @without.sweep()
  }
}

// On a wall that drains, the preview will be done after this many sweeps at the most.
pub spec fn Preview.sweeps_left(self) -> Int {
  claim result >= 0 and (result == 0) == @is_done()

  max(@with_drop.sweeps_left(), @without.sweeps_left())
}

pub spec fn Preview.has_worked(self, before: Preview, sweeps: Int) -> Bool {
  @is_of(before.without.tally, before.cup, before.marbles)
    and if @without.tally.layout.drains() {
      @sweeps_left() <= max(before.sweeps_left() - sweeps, 0)
    }
}

pub fn Preview.is_done(self) -> Bool { @with_drop.is_done and @without.is_done }

pub fn Preview.fate(self, now: Tally, cup: Place) -> Fate {
  require cup < now.tips.size and now.tips.size == @without.tally.tips.size

  // On a wall that's at rest, every marked cup is the drop's doing.
  claim if @applies_to(now) and now.is_settled() { result != :tips_anyway }

  final_tips = @with_drop.tally.tips[cup]
  if final_tips <= now.tips[cup] { return :stays }
  if final_tips > @without.tally.tips[cup] { :tips } else { :tips_anyway }
}

// Take any wall that has come to rest after getting the drop's marbles, and no others. The cups
// that it tipped are exactly those that the preview marked.
pub proof fn preview_is_exact(preview: Preview, now: Tally, at_rest: Tally) {
  require preview.applies_to(now) and preview.is_done()
  require at_rest.has_more(now, preview.cup, preview.marbles) and at_rest.is_settled()
  claim every cup in 0..now.tips.size {
    (preview.fate(now, cup) != :stays) == (at_rest.tips[cup] > now.tips[cup])
  }

  order_does_not_matter(preview.with_drop.tally, at_rest)
}

// Take the wall at rest with the drop, and at rest without it. A cup is put down to the
// drop exactly if it tipped more often in the first, and any other marked cup tips in both.
pub proof fn fates_are_told_apart(preview: Preview, now: Tally, fed: Tally, unfed: Tally) {
  require preview.applies_to(now) and preview.is_done()
  require fed.has_more(now, preview.cup, preview.marbles) and fed.is_settled()
  require unfed.starts_like(now) and unfed.is_settled()
  claim every cup in 0..now.tips.size {
    (preview.fate(now, cup) == :tips) == (fed.tips[cup] > unfed.tips[cup])
  }

  claim every cup in 0..now.tips.size {
    if preview.fate(now, cup) == :tips_anyway { unfed.tips[cup] > now.tips[cup] }
  }

  order_does_not_matter(preview.with_drop.tally, fed)

  // The second trial is exact for the same reason as the first.
  order_does_not_matter(preview.without.tally, unfed)
}
