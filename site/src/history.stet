// Undo and Redo. The latest steps are all kept, and a version that's been pinned is kept for good.

const recent_steps = 100

data Version<T> { value: T, is_pinned: Bool }

// The caller holds the present value. The version that's nearest to it comes last in each list.
pub type History<T> {
  past: List<Version<T>> = [],
  future: List<Version<T>> = [],
  is_present_pinned: Bool = false,
}

pub fn History.new<T>() -> History<T> { History<T> {} }

// Every version that Undo and Redo lead through, in the order that Redo goes.
spec fn History.versions(self, present: T) -> [Version<T>] {
  @past + [Version { value: present, is_pinned: @is_present_pinned }] + @future.reversed()
}

pub fn History.can_undo(self) -> Bool { not @past.is_empty() }
pub fn History.can_redo(self) -> Bool { not @future.is_empty() }

pub fn History.pin_present(edit self) {
  claim @is_present_pinned and identical(@past, old @past) and identical(@future, old @future)

  @is_present_pinned = true
}

// Adds a step for a change that has been made.
pub fn History.record<T: Equal>(edit self, take before: T) {
  spec behind = old @past + [Version { value: old before, is_pinned: old @is_present_pinned }]

  // Undo leads to every pinned version, even one that only Redo led to.
  claim every version in behind { not version.is_pinned or @past.has(version) }
  claim every version in old @future { not version.is_pinned or @past.has(version) }

  // It skips none of the last 100 steps on the way.
  claim every back in 1..=min(behind.size, 100) {
    back <= @past.size and @past[@past.size - back] == behind[behind.size - back]
  }

  @past.push(Version { value: before, is_pinned: replace(edit @is_present_pinned, false) })
  aged = @past.size - recent_steps - 1
  if aged >= 0 and not @past[aged].is_pinned { _ = @past.remove(aged) }

  // There's nothing to redo now, so any pinned version from there goes behind all the steps.
  for version in take replace(edit @future, []) {
    if version.is_pinned { @past.insert(0, version) }
  }
}

// Makes a change as one step, unless it leaves the value as it was.
pub fn History.change<T: Copy + Equal>(edit self, edit present: T, make_change: fn(edit T)) {
  before = copy present
  make_change(edit present)
  if present != before { @record(before) }
}

// Returns false if there's no step to undo.
pub fn History.undo<T: Equal>(edit self, edit present: T) -> Bool {
  claim result == old @can_undo() and @past.size == old @past.size - Int(result)
  claim @versions(present) == (old self).versions(old present)

  earlier = @past.pop() else return false
  @future.push(@exchange(edit present, earlier))
  true
}

// Returns false if there's no step to redo.
pub fn History.redo<T: Equal>(edit self, edit present: T) -> Bool {
  claim result == old @can_redo() and @past.size == old @past.size + Int(result)
  claim @versions(present) == (old self).versions(old present)

  later = @future.pop() else return false
  @past.push(@exchange(edit present, later))
  true
}

// Makes this version the present one, and returns the one that was.
fn History.exchange(edit self, edit present: T, take next: Version<T>) -> Version<T> {
  Version { value, is_pinned } = take next
  Version {
    value: replace(edit present, value),
    is_pinned: replace(edit @is_present_pinned, is_pinned),
  }
}
