// Keeps the eddy that's shown up to date with the drawn layout.
import ../eddies { Eddy }
import ../rules/layout { Layout }
import ./engine
import ./stroke
import ./workshop

data Search { layout: Layout, found: Eddy? }

var last: Search? = none

// A stroke that's under way may have stranded a cup since, and then only that is shown.
pub live eddy: Eddy? = if engine.latest.stranded_cups > 0 { none } else { @last?.found }

// A stroke changes the layout on nearly every frame, so to keep it smooth, this waits for its end.
pub fn update() {
  if stroke.is_under_way { return }
  if @last is some(search) and search.layout == workshop.drawn.layout { return }
  @last = Search { layout: workshop.drawn.layout, found: eddies.find(workshop.drawn.layout) }
}
