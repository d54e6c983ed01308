// Whenever the tracks are colored, a key has to say what each color means.
import test_tabs { BrowserTab, TestColor, css }
import ../rules/grid { Direction }
import ../scene
import ../tools { Tool }
import ./helpers/controls { store_layout }
import ./helpers/opening { open_page, open_phone, open_wall }
import ./helpers/pixels { color, look }
import ./helpers/pointer { cup_at, drag, near_cup }
import ./helpers/walls { every_outlet }

with test_tabs

test "with Link in hand a key names the six directions, and with Drop there's none" {
  set_time_limit(12m)
  tab = open_phone()
  tab.tap("Link")
  expect tab.texts(css(".key li"))
    == ["Up left", "Up right", "Left", "Right", "Down left", "Down right"]
  tab.tap("Drop")
  expect tab.count(css(".key")) == 0
}

// These are in the key's order.
const directions: List<Direction> = [:up_left, :up_right, :left, :right, :down_left, :down_right]

fn key_colors(tab: BrowserTab) -> List<TestColor> {
  List.filled_by(tab.count(css(".key li")), index => {
    style = tab.attribute(css(".key li:nth-child({index + 1}) .swatch"), "style") else ""
    numbers = style.replace("(", " ").replace(")", " ").replace(",", " ")
    [r, g, b] =
      numbers.words().list().filter_map(word => word.to_int()) else panic("it has a color")
    TestColor { r, g, b }
  })
}

fn is_like(a: TestColor, b: TestColor) -> Bool {
  (a.r - b.r).abs() + (a.g - b.g).abs() + (a.b - b.b).abs() < 10
}

// The colors along a track of the middle cup. After three zooms, a column is 160 pixels wide.
fn colors_along(tab: BrowserTab, direction: Direction) -> List<TestColor> {
  cup = grid.place_at(30, 17)
  track = scene.track(cup, grid.neighbor(cup, direction) else panic("it has six neighbors"))
  middle = tab.bounding_box(css("canvas")).height / 2

  // The two chutes into a cup end in the same place, so only the start of one is its own.
  own_part: F32 = if direction.down > 0 { 0.4 } else { 1 }
  List.filled_by(20, k => {
    point = track.at(own_part * F32(k) / 20).to_f64()
    tab.color_at(css("canvas"), 710.0 + (point.x - 30.7) * 160, middle + (point.y - 15.7) * 160)
  })
}

test "with each tool, there's a key just if the tracks are colored, and it has their colors" {
  set_time_limit(12m)
  tab = open_page()
  store_layout(tab, every_outlet)
  for label in ["Stop the screw", "Link", "Zoom in", "Zoom in", "Zoom in"] { tab.click(label) }
  key = key_colors(tab)
  expect key.size == 6
  for tool in Tool.all {
    tab.click(tool.name[..1].upper_ascii() + tool.name[1..])
    look(tab)
    shown = key_colors(tab)
    expect shown.is_empty() or shown == key

    // Other tracks cross each one, and a lift has cleats, so this goes by its commonest color.
    for index, direction in directions {
      seen = colors_along(tab, direction)
      matches = key.map(swatch => seen.count(color => is_like(color, swatch)))
      commonest = matches.find_where(count => count >= 4 and count == matches.max())
      expect (tool, commonest) == (tool, if shown.is_empty() { none } else { some(index) })
    }
  }
}

test "the key is in the window and covers no control, and the wall doesn't move for it" {
  set_time_limit(12m)
  tab = open_phone()
  for (width, height) in [(390, 800), (320, 568), (800, 390), (1420, 960)] {
    tab.resize(width, height)
    tab.tap("Drop")
    wall = tab.bounding_box(css("canvas"))
    tab.tap("Link")
    key = tab.bounding_box(css(".key"))
    expect tab.bounding_box(css("canvas")) == wall
    expect key.x >= 0.0 and key.y >= wall.y and key.x + key.width <= F64(width)
    expect not tab.bounding_boxes(css("button, input")).any(control => control.overlaps(key))
  }
}

test "a new lift is drawn in its direction's color" {
  set_time_limit(12m)
  tab = open_wall()
  tab.click("Link")
  drag(tab, [cup_at(20, 30), cup_at(21, 30)])
  look(tab)
  expect [20, 21]
      .map(column => color(tab, near_cup(column, 30, 0.55, -0.21)))
      .map(lift => lift.g > lift.r)
    == [true, false]
}
