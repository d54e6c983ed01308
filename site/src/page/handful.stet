// The control for how many marbles a drop has.
import icons { Icon }
import widgets/menus
import ../rules/machine { Handful, largest_handful }

pub var size: Handful = 1

pub fn change_by(marbles: Int) {
  if Handful.of(@size + marbles) is some(next) { @size = next }
}

// A Select would take the page's shortcuts as typing, for as long as it had the focus.
pub view HandfulPicker() {
  <menus.Menu
    class="handful"
    aria-label="Handful of {@size}"
    data-tip="The handful: how many marbles each drop has"
  >
    view label() {
      "{@size}"
      <Icon name={icons.chevron_up}/>
    }
    <div class="handfuls" role="group">
      for choice in 1..=largest_handful {
        <menus.RadioItem checked={@size == choice} on.click={@size = choice}>
          "{choice}"
        </menus.RadioItem>
      }
    </div>
  </menus.Menu>
}
