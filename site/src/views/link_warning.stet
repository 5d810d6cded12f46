// Says that the address had a concert's number that couldn't be read.
import ./in_view { Banner }

pub view LinkWarning() {
  var has_loaded = false

  // A screen reader may only announce what's added once the page has loaded. So the words show at
  // once, and are added afresh a moment later.
  task settle {
    await sleep(1s)
    @has_loaded = true
  }

  <Banner id="damaged-link">
    <span key={@has_loaded}>
      "This link is damaged, so these may not be your friend's songs. Ask for it again."
    </span>
  </Banner>
}
