// Keeps a preview up to date for the cup under the pointer.
//
// With the screw stopped, it counts every marble that's still rolling, and so it's exact.
// estimate.stet has what's shown while the screw runs.
import ./rules/layout { Place }
import ./rules/machine { Handful, Machine }
import ./rules/preview { Fate, Preview, fates_are_told_apart, preview_is_exact }
import ./rules/tally { Tally }

part estimate

const sweeps_per_frame = 120

// What the builder has asked to see. The rack may have fewer marbles than the handful.
pub data Request { cup: Place, handful: Handful = 1 }

// What the viewer is shown of a drop of some marbles in a cup. If it isn't complete, more cups may
// tip than those that are marked.
pub data Outlook { cup: Place, marbles: Size, fates: List<Fate>, is_complete: Bool }

fn Outlook.is_of(self, cup: Place, marbles: Size) -> Bool { @cup == cup and @marbles == marbles }

// Whether this is right about every way that the wall could come to rest after the drop.
pub spec fn Outlook.is_exact_for(self, now: Tally) -> Bool {
  @fates.size == now.tips.size and every fed: Tally {
    if fed.has_more(now, @cup, @marbles) and fed.is_settled() {
      @marks_what_tips(now, fed) and (not @is_complete or @inks_what_it_adds(now, fed))
    }
  }
}

// Every marked cup has tipped by then, and if the outlook is complete, no other has.
pub spec fn Outlook.marks_what_tips(self, now: Tally, fed: Tally) -> Bool {
  @fates.size == now.tips.size == fed.tips.size and every cup, fate in @fates {
    has_tipped = fed.tips[cup] > now.tips[cup]
    if fate == :stays { not (@is_complete and has_tipped) } else { has_tipped }
  }
}

// The inked cups are those that tip more often with the drop, and the outlined ones tip without.
spec fn Outlook.inks_what_it_adds(self, now: Tally, fed: Tally) -> Bool {
  @fates.size == now.tips.size == fed.tips.size and every unfed: Tally {
    if unfed.starts_like(now) and unfed.is_settled() {
      every cup, fate in @fates {
        (fate == :tips) == (fed.tips[cup] > unfed.tips[cup])
          and (fate != :tips_anyway or unfed.tips[cup] > now.tips[cup])
      }
    }
  }
}

pub type Hover {
  pub readonly request: Request? = none,
  pub readonly outlook: Outlook? = none,
  preview: Preview? = none,
  // Only an estimate has one.
  snapshot: Snapshot? = none,
}

pub fn Hover.new() -> Hover { Hover {} }

// Whether there's a preview in hand for this drop, on this wall.
pub spec fn Hover.is_following(self, now: Tally, cup: Place, marbles: Size) -> Bool {
  @preview is some(current) and current.is_of(now, cup, marbles)
}

pub spec fn Hover.sweeps_left(self) -> Int {
  claim result >= 0

  if @preview is some(current) { current.sweeps_left() } else { 0 }
}

// Call this on each frame while the screw is stopped.
pub fn Hover.follow_exactly(edit self, now: Tally, request: Request, marbles: Size) {
  spec cup = request.cup
  claim @request == request

  // What's shown is never left over from another drop, or from the wall as it used to be.
  claim @preview is some(current)
    and current.is_of(now, cup, marbles)
    and @outlook is some(shown)
    and shown.shows(current, now)
  claim @outlook is some(shown) and shown.is_of(cup, marbles) and shown.is_exact_for(now)
  claim if (old self).is_following(now, cup, marbles) and now.layout.drains() {
    @outlook?.is_complete == true or @sweeps_left() < old @sweeps_left()
  }

  current = continue_preview(@preview.take(), now, request.cup, marbles)
  @request = request
  @outlook = outlook_from(current, now)
  @preview = current
  @snapshot = none
}

// Works on the last preview if that still applies, and otherwise on a new one.
fn continue_preview(take last: Preview?, now: Tally, cup: Place, marbles: Size) -> Preview {
  claim result.is_of(now, cup, marbles)
  claim if old last is some(kept) and kept.is_of(now, cup, marbles) {
    result.has_worked(kept, sweeps_per_frame)
  }

  var current = match take last {
    some(kept) if kept.is_of(now, cup, marbles) => kept
    else => Preview(now, cup, marbles)
  }

  current.work(sweeps_per_frame)
  current
}

fn outlook_from(current: Preview, now: Tally) -> Outlook {
  proved require current.applies_to(now)
  claim result.shows(current, now) and result.is_exact_for(now)

  fates = List.filled_by(now.tips.size, cup => current.fate(now, cup))
  outlook = Outlook {
    cup: current.cup,
    marbles: current.marbles,
    fates,
    is_complete: current.is_done(),
  }

  proof showing_is_exact(outlook, current, now)
  outlook
}

spec fn Outlook.shows(self, current: Preview, now: Tally) -> Bool {
  @is_of(current.cup, current.marbles)
    and @is_complete == current.is_done()
    and @fates.size == now.tips.size
    and every cup, fate in @fates { fate == current.fate(now, cup) }
}

proof fn showing_is_exact(outlook: Outlook, current: Preview, now: Tally) {
  require current.applies_to(now) and outlook.shows(current, now)
  claim outlook.is_exact_for(now)

  prove every fed: Tally {
    if fed.has_more(now, outlook.cup, outlook.marbles) and fed.is_settled() {
      outlook.marks_what_tips(now, fed)
    }
  } by {
    if current.is_done() { preview_is_exact(current, now, fed) }
  }

  prove every fed: Tally {
    if fed.has_more(now, outlook.cup, outlook.marbles)
        and fed.is_settled()
        and outlook.is_complete {
      outlook.inks_what_it_adds(now, fed)
    }
  } by {
    prove every unfed: Tally {
      if unfed.starts_like(now) and unfed.is_settled() {
        every cup, fate in outlook.fates {
          (fate == :tips) == (fed.tips[cup] > unfed.tips[cup])
            and (fate != :tips_anyway or unfed.tips[cup] > now.tips[cup])
        }
      }
    } by {
      fates_are_told_apart(current, now, fed, unfed)
    }
  }
}
