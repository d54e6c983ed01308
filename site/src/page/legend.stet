// The key to the tracks' colors, which shows for as long as they have them.
import icons { Icon }
import ../draw/tracks
import ../rules/grid { Direction }
import ./hand

// In two columns, these lie as a cup's neighbors do.
const directions: List<Direction> = [:up_left, :up_right, :left, :right, :down_left, :down_right]

table label(direction: Direction) -> Str {
  :up_left    => "Up left"
  :up_right   => "Up right"
  :left       => "Left"
  :right      => "Right"
  :down_left  => "Down left"
  :down_right => "Down right"
}

table arrow(direction: Direction) -> icons.Drawing {
  :up_left    => icons.arrow_up_left
  :up_right   => icons.arrow_up_right
  :left       => icons.arrow_left
  :right      => icons.arrow_right
  :down_left  => icons.arrow_down_left
  :down_right => icons.arrow_down_right
}

pub view Legend() {
  if tracks.are_colored_for(hand.tool) {
    <ul class="key" aria-label="The tracks' colors">
      for direction in directions {
        color = tracks.signal_color(direction)
        <li>
          <span
            class="swatch"
            style.background-color="rgb({color >> 16}, {(color >> 8) & 255}, {color & 255})"
          >
            <Icon name={arrow(direction)}/>
          </span>
          {label(direction)}
        </li>
      }
    </ul>
  }
}
