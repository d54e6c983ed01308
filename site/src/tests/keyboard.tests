// Whatever a mouse can do, the keyboard can too.
import shading { Vec2 }
import test_tabs { open_blank_tab, open_tab }
import ../rules/grid { Direction }
import ../scene { center_of }
import ../tools { Tool }
import ./helpers/controls { store_layout, stored_layout }
import ./helpers/pointer { drag }
import ./helpers/walls { every_outlet, no_outlets }

with test_tabs

table key_for_tool(tool: Tool) -> Str {
  :drop  => "d"
  :link  => "l"
  :route => "r"
  :comb  => "c"
  :cut   => "x"
  :fill  => "f"
  :empty => "e"
}

table key_toward(direction: Direction) -> Str {
  :up_left    => "u"
  :up_right   => "i"
  :left       => "h"
  :right      => "k"
  :down_left  => "n"
  :down_right => "m"
}

const middle_cup = grid.place_at(30, 17)

test "each tool does the same by key as by mouse, in each direction" {
  set_time_limit(12m)
  tool = each(Tool.all)

  // Link starts with no outlets, and the others with all of them.
  start = if tool == :link { no_outlets } else { every_outlet }
  tab = open_blank_tab()
  tab.resize(1420, 960)
  for direction in Direction.all {
    store_layout(tab, start)
    tab.visit("/")
    tab.press(key_for_tool(tool))
    tab.press("k")
    tab.press("shift+{key_toward(direction)}")
    by_key = stored_layout(tab)
    expect (by_key == start) == (tool is :drop | :fill | :empty)
    tab.press("ctrl+z")
    expect (stored_layout(tab) == by_key) == (tool is :drop | :fill | :empty)

    next = grid.neighbor(middle_cup, direction) else panic("a cup in the middle has six neighbors")
    path: List<Vec2> = if tool == :cut {
      [scene.track(middle_cup, next).at(clear_spot(direction))]
    } else {
      [center_of(middle_cup), center_of(next)]
    }

    drag(tab, path.map(point => (F64(point.x), F64(point.y))))
    expect stored_layout(tab) == by_key
    tab.hover("Help")
  }
}

// How far along a track the blade can touch it and no other.
fn clear_spot(direction: Direction) -> F32 {
  if direction.down > 0 { 0.275 } else { 1 }
}

test "keys work the screw and the tools, and open the help" {
  tab = open_tab("/")
  tab.press("s")
  tab.press("x")
  expect tab.is_visible("Start the screw")
  expect tab.is_visible("Drag across chutes and lifts to take them out.")
  tab.press("?")
  expect tab.is_visible("Top up every cup")
  tab.click("Close")
  expect not tab.is_visible("Top up every cup")
}
