// The keyboard shortcuts, and the help that lists them.
import icons { Icon }
import widgets/dialog
import widgets/shortcuts { Command }
import ../rules/grid { Direction }
import ../tools { Tool }
import ./dials
import ./hand
import ./handful
import ./orders
import ./stage
import ./workshop

type Action =
  | toggle_screw
  | pick(Tool)
  | change_handful(Int)
  | top_up
  | rewind
  | undo
  | redo
  | help
  | move(Direction)
  | draw(Direction)
  | use_tool

live commands: List<Command<Action>> = [
  Command { id: Action.toggle_screw, label: "Stop or start the screw", keys: "s" },
  Command { id: Action.top_up, label: "Top up every cup", keys: "t" },
  Command { id: Action.rewind, label: "Rewind to before the last drop", keys: "w" },
  Command { id: Action.pick(:drop), label: "Drop marbles", keys: "d" },
  Command { id: Action.change_handful(-1), label: "One marble fewer in the handful", keys: "[" },
  Command { id: Action.change_handful(1), label: "One marble more in the handful", keys: "]" },
  Command { id: Action.pick(:fill), label: "Fill cups", keys: "f" },
  Command { id: Action.pick(:empty), label: "Empty cups", keys: "e" },
  Command { id: Action.use_tool, label: "Drop in, fill or empty the ringed cup", keys: "j" },
  Command { id: Action.pick(:link), label: "Link cups", keys: "l" },
  Command { id: Action.pick(:route), label: "Route a path", keys: "r" },
  Command { id: Action.pick(:comb), label: "Comb a current", keys: "c" },
  Command { id: Action.pick(:cut), label: "Cut outlets", keys: "x" },
  Command { id: Action.undo, label: "Undo", keys: "mod+z" },
  Command { id: Action.redo, label: "Redo", keys: "mod+shift+z" },
  Command { id: Action.help, label: "Show this help", keys: "?" },
]

// These keys lie round J as a cup's neighbors lie round it. The help gives them in a sentence.
live ring_commands: List<Command<Action>> = Direction.all.flat_map(direction => [
  Command { id: Action.move(direction), label: "Move", keys: key_toward(direction) },
  Command { id: Action.draw(direction), label: "Draw", keys: "shift+{key_toward(direction)}" },
])

table key_toward(direction: Direction) -> Str {
  :up_left    => "u"
  :up_right   => "i"
  :left       => "h"
  :right      => "k"
  :down_left  => "n"
  :down_right => "m"
}

var listener = shortcuts.Listener()
var shows_help = false

pub fn press_key(event: KeyEvent) {
  chosen = @listener.press(event, @commands + @ring_commands) else return
  match chosen {
    :toggle_screw => dials.toggle_screw()
    :pick(tool) => hand.pick(tool)
    :change_handful(marbles) => handful.change_by(marbles)
    :top_up => orders.ask(:top_up)
    :rewind => orders.rewind()
    :undo => workshop.undo()
    :redo => workshop.redo()
    :help => @shows_help = true
    :move(direction) => stage.step(direction, draws: false)
    :draw(direction) => stage.step(direction, draws: true)
    :use_tool => stage.use_tool()
  }
}

pub view Help() {
  <button class="ghost icon" aria-label="Help" data-tip="Help" on.click={@shows_help = true}>
    <Icon name={icons.circle_question_mark}/>
  </button>
  if @shows_help {
    <dialog.Dialog aria-label="How it works" on.close={@shows_help = false}>
      // With the focus on Close, the help would open at its end.
      <h2 tabindex="-1" autofocus>"How it works"</h2>
      <p>
        "A cup tips once it holds a marble for each of its outlets, and sends one down each. "
        "Marbles that reach the floor roll through the rack and ride the screw back up."
      </p>
      <p>
        "Stop the screw, and the preview is exact. Hunt for the cup that sets off the most, "
        "or top up the wall first. On a touch screen, tap once to preview and again to drop."
      </p>
      <p>
        "The number beside Drop is the handful: how many marbles each drop has, from 1 to 20. Press "
        "it to choose another. The preview is of the whole handful, or as much of it as the rack "
        "has. A handful starts one cascade, and one Rewind takes it all back. It makes no "
        "difference to Fill, Top up or the screw."
      </p>
      <p>
        "To set a run up, drag Fill across cups to top them up, or Empty to send their marbles to "
        "the rack. Empty all clears every cup. Undo doesn't cover these, and they don't work while "
        "a cup is red."
      </p>
      <p>
        "Green arrowheads point at the starting cup, where you last dropped a marble. Rewind stops "
        "the screw and puts the marbles back as they were before that drop, for up to 20 drops. "
        "It leaves the layout as it's now drawn, so you can change something and try again."
      </p>
      <p>
        "A set-up is the layout, each cup's marbles and the starting cup. Keep saves it under a "
        "name, and Layouts lists up to 30 of those, to open or delete. Share copies an address that "
        "opens it in any browser. Opening a set-up, or reloading, forgets your drops, and a reload "
        "starts the marbles afresh."
      </p>
      <p>
        "Scroll or pinch to zoom, and drag to move. "
        "With any tool but Drop, move with Shift or two fingers."
      </p>
      <p>
        "Without a mouse, go from cup to cup with the six keys round J: "
        "U and I go up, H and K go sideways, and N and M go down. "
        "Press J to drop the handful in the ringed cup, or to fill or empty it. "
        "Hold Shift as you go to redraw, fill or empty."
      </p>
      <shortcuts.Sheet commands={@commands}/>
      <footer><button on.click={@shows_help = false}>"Close"</button></footer>
    </dialog.Dialog>
  }
}
