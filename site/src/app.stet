// The page: a title, the wall, and its controls.
import icons { Icon }
import widgets/dialog
import widgets/menus
import widgets/toasts
import widgets/tooltips
import ./page/chimes { SoundButton }
import ./page/commands { Help }
import ./page/dials { Dials }
import ./page/engine
import ./page/legend { Legend }
import ./page/orders
import ./page/replacing
import ./page/share { ShareButton }
import ./page/shelf { KeepButton, KeptItems }
import ./page/stage { Stage }
import ./page/status { Notices, Status }
import ./page/toolbar { Toolbox, Tools }
import ./patterns { Pattern }
import ./report { Report }
import ./rules/grid
import ./tools { Tool }

view Page() {
  <main class="dark" on.keydown={commands.press_key(event)}>
    <header>
      <h1>"The Tipping Cups"</h1>
      <Status/>
      <Counts report={engine.latest}/>
    </header>
    <Stage><Notices/><Legend/></Stage>
    <footer>
      <Dials/>
      <MarbleControls/>
      <Toolbox><RewindButton/></Toolbox>
      <div class="row">
        <Patterns/>
        <KeepButton/>
        <ShareButton/>
        <SoundButton/>
        <Help/>
      </div>
    </footer>
    <dialog.ConfirmDialog/>
    <tooltips.Tooltips/>
    <toasts.ToastList/>
  </main>
}

view MarbleControls() {
  <div class="row marbles">
    <Tools aria-label="Marble tool" choices={Tool.all.filter(tool => not tool.redraws())}/>
    <button data-tip="Fill each cup to one marble short of tipping" on.click={orders.ask(:top_up)}>
      <Icon name={icons.arrow_up_to_line}/>"Top up"
    </button>
    <button
      data-tip="Send every cup's marbles to the rack"
      on.click={orders.ask(:empty(grid.all_cups()))}
    >
      <Icon name={icons.arrow_down_to_line}/>"Empty all"
    </button>
  </div>
}

view RewindButton() {
  <button
    class="rewind"
    data-tip="Put the marbles back as they were before your last drop"
    disabled={not engine.latest.can_rewind}
    on.click={orders.rewind()}
  >
    <Icon name={icons.rewind}/>"Rewind"
  </button>
}

view Patterns() {
  <menus.Menu>
    view label() {
      <Icon name={icons.layout_grid}/>
      "Layouts"
    }
    for pattern in Pattern.all {
      <menus.MenuItem on.click={replacing.load(pattern)}>{pattern.title}</menus.MenuItem>
    }
    <KeptItems/>
  </menus.Menu>
}

view Counts(report: Report) {
  <dl class="counts">
    <Count label="marbles" number={report.total()}/>
    <Count label="in cups" number={report.in_cups}/>
    <Count label="rolling" number={report.rolling}/>
    <Count label="in the rack" number={report.in_rack}/>
    <Count label="on the screw" number={report.on_screw}/>
    <Count label="largest cascade" number={report.largest_cascade}/>
  </dl>
}

view Count(label: Str, number: Int) {
  <div><dt>{label}</dt><dd>{number.with_commas()}</dd></div>
}
