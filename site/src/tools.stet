// The tools, what a stroke of each does to the layout, and which cups it crosses.
import shading { Vec2 }
import ./rules/grid { cup_count, fits_wall, neighbors }
import ./rules/layout { Layout, Place }
import ./scene { center_of, place_near }

pub type Tool = drop | link | route | comb | cut | fill | empty

// The other tools only move marbles.
pub fn Tool.redraws(self) -> Bool { self is :link | :route | :comb | :cut }

pub const comb_radius: F32 = 2.2
pub const blade_reach: F32 = 0.12

// No part of a cup's tracks is this far from its center.
const cup_reach: F32 = 1

// A stroke is followed in steps that are too short to jump over a cup or a chute.
const stride: F32 = 0.1

// The comb goes by the way that it's moving, which a tiny movement doesn't show.
pub fn Tool.shortest_stroke(self) -> F32 {
  if self == :comb { 0.6 } else { 0 }
}

pub fn Tool.stroke(self, edit layout: Layout, from: Vec2, to: Vec2) {
  proved require fits_wall(layout)
  claim fits_wall(layout)
  claim @may_turn(old layout, layout)

  steps = steps_between(from, to)
  var last = from
  for step in 1..=steps {
    point = from.mix(to, F32(step) / F32(steps))
    match self {
      :drop | :fill | :empty => {}
      :link | :route => join(edit layout, last, point, keeps_others: self == :link)
      :comb => if step % 4 == 0 { comb(edit layout, point, (to - from).normalize_or_zero()) }
      :cut => cut(edit layout, point)
    }

    last = point
  }
}

fn steps_between(from: Vec2, to: Vec2) -> Int {
  ((to - from).length() / stride).to_int_clamped(0, 5000) + 1
}

// The cups that the ring goes round on the way from one point to another, in that order.
pub fn cups_crossed(from: Vec2, to: Vec2) -> List<Place> {
  steps = steps_between(from, to)
  var cups = List<Place>()
  for step in 0..=steps {
    cup = scene.cup_near(from.mix(to, F32(step) / F32(steps))) else continue
    if cups.last() != cup { cups.push(cup) }
  }

  cups
}

// Takes the tool from a cup to its neighbor. The blade then cuts just the outlet that goes there.
pub fn Tool.step(self, edit layout: Layout, cup: Place, next: Place) {
  proved require fits_wall(layout)
  claim fits_wall(layout)
  claim @may_turn(old layout, layout)

  if self == :cut {
    layout.outlets[cup] =
      neighbors(cup).filter(other => layout.outlets[cup].has(other) and other != next)
  } else {
    @stroke(edit layout, center_of(cup), center_of(next))
  }
}

spec fn Tool.may_turn(self, before: Layout, after: Layout) -> Bool {
  match self {
    :drop | :fill | :empty => after == before
    :link => has_all_outlets(after, before)
    :route | :comb => blocks_no_cup(after, before)
    :cut => has_all_outlets(before, after)
  }
}

spec fn has_all_outlets(layout: Layout, other: Layout) -> Bool {
  layout.cup_count() == other.cup_count() and every cup, outlets in other.outlets {
    every next in outlets { layout.outlets[cup].has(next) }
  }
}

// Whether each cup that had any outlets still has some.
spec fn blocks_no_cup(layout: Layout, before: Layout) -> Bool {
  layout.cup_count() == before.cup_count() and every cup, outlets in before.outlets {
    outlets.is_empty() or not layout.outlets[cup].is_empty()
  }
}

fn join(edit layout: Layout, from: Vec2, to: Vec2, keeps_others: Bool) {
  proved require fits_wall(layout)
  claim fits_wall(layout)
  claim blocks_no_cup(layout, old layout)
    and if keeps_others { has_all_outlets(layout, old layout) }

  cup = scene.cup_near(from) else return
  next = place_near(to) else return
  if not neighbors(cup).has(next) { return }
  layout.outlets[cup] = neighbors(cup)
    .filter(other => other == next or (keeps_others and layout.outlets[cup].has(other)))
}

// Gives each cup under the comb an outlet to every neighbor that lies ahead of it.
fn comb(edit layout: Layout, point: Vec2, heading: Vec2) {
  proved require fits_wall(layout)
  claim fits_wall(layout) and blocks_no_cup(layout, old layout)

  for cup in 0..cup_count {
    if (center_of(cup) - point).length() > comb_radius { continue }
    ahead = neighbors(cup).filter(next => (center_of(next) - center_of(cup)).dot(heading) > 0.2)
    if not ahead.is_empty() { layout.outlets[cup] = ahead }
  }
}

fn cut(edit layout: Layout, point: Vec2) {
  proved require fits_wall(layout)
  claim fits_wall(layout) and has_all_outlets(old layout, layout)

  for cup in 0..cup_count {
    invariant fits_wall(layout) and has_all_outlets(old layout, layout)

    if (center_of(cup) - point).length() > cup_reach + blade_reach { continue }
    layout.outlets[cup] = neighbors(cup)
      .filter(next => layout.outlets[cup].has(next) and not is_on_track(point, cup, next))
  }
}

fn is_on_track(point: Vec2, cup: Place, next: Place) -> Bool {
  track = scene.track(cup, next)
  (track.at(track.nearest(point)) - point).length() < blade_reach
}
