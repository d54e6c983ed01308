// The buttons for the tools, and for Undo and Redo.
import icons { Icon }
import ../tools { Tool }
import ./hand
import ./handful { HandfulPicker }
import ./workshop

table label(of: Tool) -> Str {
  :drop  => "Drop"
  :link  => "Link"
  :route => "Route"
  :comb  => "Comb"
  :cut   => "Cut"
  :fill  => "Fill"
  :empty => "Empty"
}

table icon(of: Tool) -> icons.Drawing {
  :drop  => icons.circle_dot
  :link  => icons.spline
  :route => icons.route
  :comb  => icons.wind
  :cut   => icons.scissors
  :fill  => icons.paint_bucket
  :empty => icons.eraser
}

pub view Tools(choices: [Tool], ...div) {
  <div class="segmented tools" role="group" ...>
    for choice in choices {
      <button aria-pressed={hand.tool == choice} on.click={hand.pick(choice)}>
        <Icon name={icon(choice)}/>
        {label(choice)}
      </button>
      if choice == :drop { <HandfulPicker/> }
    }
  </div>
}

pub view Toolbox(children: view()) {
  <div class="row">
    <Tools aria-label="Drawing tool" choices={Tool.all.filter(choice => choice.redraws())}/>
    <div class="history">
      <button
        class="ghost icon"
        aria-label="Undo"
        data-tip="Undo"
        disabled={not workshop.can_undo}
        on.click={workshop.undo()}
      >
        <Icon name={icons.undo_2}/>
      </button>
      <button
        class="ghost icon"
        aria-label="Redo"
        data-tip="Redo"
        disabled={not workshop.can_redo}
        on.click={workshop.redo()}
      >
        <Icon name={icons.redo_2}/>
      </button>
    </div>
    children()
  </div>
}
