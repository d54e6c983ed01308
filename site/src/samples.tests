// Set-ups for the tests of keeping and sharing.
import ./arrangement { Arrangement }
import ./drawing { Drawing }
import ./set_up { SetUp }

// This is like none of the ready-made layouts.
pub const own_layout = "7".repeat(2048)

// The cups hold 0, 1 and 2 marbles in turn, which makes 2,047.
pub fn sample(outlets: Str) -> SetUp {
  SetUp {
    drawing: Drawing.read(outlets) else panic("that's a layout"),
    arrangement: Arrangement.checked(List.filled_by(2048, cup => Size(cup % 3)), 77)
      else panic("there are marbles enough"),
  }
}
