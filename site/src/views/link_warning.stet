// Says that the address had a concert's number that couldn't be read.
import ./message { Message }

pub view LinkWarning() {
  var has_loaded = false

  task settle {
    // The focus would otherwise take a short screen down, and leave the heading under this.
    Window.scroll("html", 0, 0)

    // A screen reader may only announce what's added once the page has loaded. So the words show at
    // once, and are added afresh a moment later.
    await sleep(1s)
    @has_loaded = true
  }

  <div role="alert">
    <Message id="damaged-link">
      <span key={@has_loaded}>
        "This link is damaged, so these may not be your friend's songs. Ask for it again."
      </span>
    </Message>
  </div>
}
