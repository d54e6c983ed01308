// The stroke that's under way, and its wait to see whether a finger is only starting a pinch.
import shading { Vec2 }
import ../drawing { Drawing }
import ../tools { Tool }
import ./hand { Reach }
import ./workshop

// The fingers of a pinch land within this time of each other.
const pinch_lag = 300ms

// A straight part of a stroke, with the tool that was in hand for it.
data Leg { tool: Tool, line: Reach }

data Stroke {
  // The id of the finger, mouse or pen that began it.
  pointer: Int,
  before: Drawing,
  // The point of the scene that the tool has got to.
  reached: Vec2,
  // Any tool can move marbles, which can't be taken back. So a finger's legs are held while it may
  // start a pinch.
  may_pinch: Bool,
  held: List<Leg> = [],
}

var under_way: Stroke? = none

pub live is_under_way = @under_way is not none

pub fn is_made_by(pointer: Int) -> Bool { @under_way?.pointer == pointer }

pub fn begin(pointer: Int, point: Vec2, is_finger: Bool) {
  workshop.end_stroke_and_catch_up()
  @under_way = Stroke { pointer, before: workshop.drawn, reached: point, may_pinch: is_finger }
  extend(point)
}

pub fn extend(point: Vec2) {
  if edit @under_way is some(current)
      and (point - current.reached).length() >= hand.tool.shortest_stroke() {
    leg = Leg { tool: hand.tool, line: :line(current.reached, point) }
    current.reached = point
    if current.may_pinch { current.held.push(leg) } else { hand.apply(leg.tool, leg.line) }
  }
}

task wait_out_pinch {
  run while @under_way?.may_pinch == true

  await sleep(pinch_lag)
  release_legs()
}

fn release_legs() {
  if edit @under_way is some(current) {
    current.may_pinch = false
    for leg in replace(edit current.held, []) { hand.apply(leg.tool, leg.line) }
  }
}

pub fn end() {
  release_legs()
  if @under_way.take() is some(finished) { workshop.record_stroke(finished.before) }
}

// A stroke that's still held was never meant as one. Any other is kept as far as it got.
pub fn interrupt() {
  if edit @under_way is some(current) { current.held.clear() }
  end()
}

// This is for when the layout that it was drawing on has gone.
pub fn abandon() { @under_way = none }
