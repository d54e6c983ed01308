// The layout that the builder is drawing. The page can only change it by the methods here.
import shading { Vec2 }
import ./patterns { Pattern }
import ./rules/grid
import ./rules/layout { Layout, Place }
import ./layout_text
import ./tools { Tool }

pub type Drawing { pub readonly layout: Layout }
  // It has all of the wall's cups, and each cup's outlets lead to different neighbors.
  claim grid.fits_wall(@layout)

pub fn Drawing.of(pattern: Pattern) -> Drawing { Drawing { layout: pattern.layout() } }

pub fn Drawing.is_ready_made(self) -> Bool {
  Pattern.all.any(pattern => pattern.layout() == @layout)
}

pub fn Drawing.read(text: Str) -> Drawing? { Drawing { layout: try layout_text.decode(text) } }

pub fn Drawing.to_text(self) -> Text {
  // What's saved comes back as it was.
  claim Drawing.read(result) == self by { layout_text.reads_back(@layout) }

  layout_text.encode(@layout)
}

pub fn Drawing.stroke(edit self, tool: Tool, from: Vec2, to: Vec2) {
  tool.stroke(edit @layout, from, to)
}

pub fn Drawing.step(edit self, tool: Tool, cup: Place, next: Place) {
  tool.step(edit @layout, cup, next)
}
