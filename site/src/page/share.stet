// Copies an address that holds the set-up, and opens one that's visited.
import browser
import icons { Icon }
import router
import widgets/dialog
import widgets/toasts
import ../set_up { SetUp }
import ./engine
import ./replacing

// The page has no other use for what follows the #. Taking it off means that it opens just once.
task open_address {
  restart on router.fragment()

  text = router.fragment()
  if text.is_empty() { return }

  // A tab in the background waits to be seen. And the move that brought the address is over by
  // then, so it can't dismiss the question as Back would.
  _ = await Window.next_frame()
  router.replace(Href.on_this_site(router.url.cut('#').0) else "/")
  if SetUp.read(text) is some(shared) {
    replacing.open(shared, "the shared set-up")
  } else {
    toasts.show(
      "That address is cut short or damaged, so its set-up wasn't opened.",
      kind: :error,
      duration: 0s,
    )
  }
}

// An address that the browser wouldn't copy, which is shown instead.
var uncopied: Text? = none

action copy_address() {
  skip if running

  shared = await engine.current_set_up()
  address = "{window.origin}{window.location.pathname}#{shared.to_text()}"
  if await Clipboard.write(address) {
    toasts.show("Copied an address that opens this set-up.", kind: :success)
  } else {
    @uncopied = address
  }
}

pub view ShareButton() {
  <button data-tip="Copy an address that opens this set-up" on.click={copy_address()}>
    <Icon name={icons.share_2}/>"Share"
  </button>
  if @uncopied is some(address) {
    <dialog.Dialog aria-label="Share this set-up" on.close={@uncopied = none}>
      <h2>"Share this set-up"</h2>
      <label>
        "The browser wouldn't copy its address, so copy it from here."
        <input readonly value={address} on.mount={element.select()}/>
      </label>
      <footer><button on.click={@uncopied = none}>"Close"</button></footer>
    </dialog.Dialog>
  }
}
