// The starting cup's arrowheads, as the view zooms in.
import test_tabs { BrowserTab, TestColor, css, wait }
import ./helpers/opening { open_wall }
import ./helpers/pixels { is_lime, is_marked, look }
import ./helpers/pointer { drop_in }

with test_tabs

// The color at some pixels from the middle of (30, 17). The buttons zoom about the scene's middle.
fn color_near(tab: BrowserTab, column_width: F64, height: F64, dx: F64, dy: F64) -> TestColor {
  tab.color_at(css("canvas"), 710.0 - 0.2 * column_width + dx, height / 2 - 0.4 * column_width + dy)
}

test "zooming in leaves the arrowheads their size on the screen, close to their cup and off the others" {
  set_time_limit(12m)
  tab = open_wall(is_screw_running: false, pattern: "Lakes")
  drop_in(tab, 30, 17)
  wait(500ms)
  look(tab)
  expect is_marked(tab, 30, 17)
  height = tab.bounding_box(css("canvas")).height
  tab.click("Zoom in")
  for column_width in [80.0, 160.0, 320.0] {
    tab.click("Zoom in")

    // The cursor's ring goes round the cup too, and mustn't hide them.
    tab.point_at(css("canvas"), 710.0 - 0.2 * column_width, height / 2 - 0.4 * column_width)
    look(tab)
    for (x, y) in [(-0.707, -0.707), (0.707, -0.707), (-0.707, 0.707), (0.707, 0.707)] {
      // These are distances along a diagonal, from inside the cup to the middle of the next.
      lime = List
        .filled_by((column_width * 0.35).to_int_clamped(), k => column_width * 0.3 + F64(k * 2))
        .filter(along => is_lime(color_near(tab, column_width, height, x * along, y * along)))
      expect (column_width, 6 <= lime.size <= 8) == (column_width, true)

      // A cup's wall ends 0.35 from its middle. Within 0.65, so small a mark touches no other cup.
      (tip, base) = (lime[0], lime[lime.size - 1])
      expect tip > 0.35 * column_width and base < 0.65 * column_width and base - tip < 16.0

      // It's wide at its far end, but not as wide as 24 pixels. Half a cup is 25 or more.
      expect [(tip, 4.0), (base - 1.0, 4.0), (base - 1.0, 12.0)].map(
        ((along, across)) => is_lime(
          color_near(tab, column_width, height, x * along - y * across, y * along + x * across)
        )
      ) == [false, true, false]
    }
  }
}
