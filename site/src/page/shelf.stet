// The set-ups that the builder has kept. Each has a key of its own in the browser's storage, so
// that no tab can lose another's by saving a list that's out of date.
import icons { Icon }
import locale
import storage
import unicode
import widgets/dialog
import widgets/menus
import widgets/toasts
import ../drawing { Drawing }
import ../naming
import ../set_up { SetUp }
import ./engine
import ./replacing

const prefix = "set-up/"

fn stored_names() -> List<Text> {
  var names = List<Text>()
  for key in Storage.keys(:local) { names.push(key.strip_prefix(prefix) else continue) }
  locale.sort_by(edit names, name => name)
  names
}

fn stored(name: Str) -> Text? { Storage.get(:local, prefix + name) }

fn kept(name: Str) -> SetUp? { SetUp.read(try stored(name)) }

// Reading 30 set-ups would stall the wall, so this only reads one that begins in the right way.
pub fn has_layout(drawing: Drawing) -> Bool {
  opening = set_up.opening_for(drawing)
  stored_names().any(name => stored(name)?.starts_with(opening) == true and kept(name) is not none)
}

fn open(name: Str) {
  if kept(name) is some(found) {
    replacing.open(found, "“{name}”")
  } else {
    toasts.show("“{name}” is damaged or has been deleted, so it wasn't opened.", kind: :error)
  }
}

// Asks about whatever has this name, and asks again if another tab replaces that meanwhile.
fn agrees_to_lose(name: Str, verb: Str) -> Bool {
  loop {
    asked_about = stored(name) else return true
    agrees = await dialog.confirm(
      "{verb} “{name}”?",
      detail: "The set-up that's kept under that name will be gone for good.",
      accept: verb,
      is_destructive: true,
    )
    if not agrees or stored(name) == asked_about { return agrees }
  }
}

action delete(name: Text) {
  skip if running

  if await agrees_to_lose(name, "Delete") and not Storage.set(:local, prefix + name, none) {
    toasts.show("The browser wouldn't delete “{name}”.", kind: :error)
  }
}

// These go in the menu of layouts, and are read afresh each time that it opens.
pub view KeptItems() {
  var names = stored_names()
  live _other_tabs = storage.watch(prefix, on.outside_change: @names = stored_names())

  if not @names.is_empty() {
    <hr/>
    for name in @names {
      <div class="kept" role="group">
        <menus.MenuItem on.click={open(name)}>{name}</menus.MenuItem>
        <menus.MenuItem aria-label="Delete {name}" on.click={delete(name)}>
          <Icon name={icons.trash_2}/>
        </menus.MenuItem>
      </div>
    }
  }
}

// The set-up as it was when Keep was pressed, while it's being given a name.
var unnamed: SetUp? = none

action ask_for_name() {
  skip if running

  @unnamed = await engine.current_set_up()
}

pub view KeepButton() {
  <button data-tip="Keep this set-up under a name" on.click={ask_for_name()}>
    <Icon name={icons.bookmark}/>"Keep"
  </button>
  if @unnamed is some(taken) { <NameDialog taken={taken}/> }
}

view NameDialog(taken: SetUp) {
  var typed = ""
  var problem: Text? = none

  action keep() {
    skip if running

    name = "{unicode.trim(@typed)}"
    @problem = none
    if not await agrees_to_lose(name, "Replace") { return }
    if naming.refusal(name, stored_names()) is some(refusal) {
      @problem = refusal.reason()
    } else if not Storage.set(:local, prefix + name, taken.to_text()) {
      @problem = "It can't be kept, because this browser's storage is full or turned off."
    } else {
      toasts.show("Kept “{name}”. It's listed under Layouts.", kind: :success)
      @unnamed = none
    }
  }

  <dialog.Dialog aria-label="Keep this set-up" on.close={@unnamed = none}>
    <h2>"Keep this set-up"</h2>
    <form on.submit={keep()}>
      <label>"Name" <input autofocus autocomplete="off" value={edit @typed}/></label>
      if @problem is some(reason) { <p class="alert danger" role="alert">{reason}</p> }
      <footer>
        <button type="button" on.click={@unnamed = none}>"Cancel"</button>
        <button class="primary">"Keep it"</button>
      </footer>
    </form>
  </dialog.Dialog>
}
