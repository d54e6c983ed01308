// The tool in hand, and what each tool does to whatever a pointer or a key takes it over.
import shading { Vec2 }
import ../rules/grid
import ../rules/layout { Place }
import ../tools { Tool }
import ./orders
import ./workshop

pub var tool = Tool.drop

pub fn pick(chosen: Tool) { @tool = chosen }

// What a tool is taken over at one time: a straight part of a stroke, a key's step from a cup to
// its neighbor, or just the ringed cup.
pub type Reach = line(from: Vec2, to: Vec2) | step(cup: Place, next: Place) | cup(Place)

fn Reach.cups(self) -> List<Place> {
  match self {
    :line(from, to) => tools.cups_crossed(from, to)
    // A step down from the bottom row leads to the floor.
    :step(cup, next) => [cup, next].filter(place => place < grid.cup_count)
    :cup(cup) => [cup]
  }
}

pub fn apply(used: Tool, reach: Reach) {
  match used {
    // A drop takes a click, a second tap or J, which the stage hears.
    :drop => {}
    :fill => orders.ask(:fill(reach.cups()))
    :empty => orders.ask(:empty(reach.cups()))
    :link | :route | :comb | :cut => redraw(used, reach)
  }
}

fn redraw(used: Tool, reach: Reach) {
  match reach {
    :line(from, to) => workshop.draw_line(used, from, to)
    :step(cup, next) => workshop.draw_step(used, cup, next)
    :cup(_) => {}
  }
}
