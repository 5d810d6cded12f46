// Keeps in view what the listener has to see. All of the page's own scrolling is here, and
// in_view.css makes room for it. There are three parts:
//
// - `show_choir` brings back the stage and the heading, when a song or a replay begins.
// - A `Message` scrolls to itself as it appears. That comes after `show_choir`, so it has the last
//   word if a song fails at once.
// - A `Banner` is a message that's there as the page opens, and stays at the top of the screen.
//
// The browser also scrolls to whatever takes the focus, which is often a new screen's main button.

// The stage has one of these ids, and the panel's heading has the other during a song or a replay.
pub const stage_id: HtmlName = "stage"
pub const heading_id: HtmlName = "heading"

// The button that was pressed can be a long way below the choir. The stage and the heading fit on
// every screen together (see style.css), so the second scroll doesn't undo the first.
pub fn show_choir() {
  Window.scroll_into_view(heading_id)
  Window.scroll_into_view(stage_id)
}

pub view Message(id: HtmlName, children: view()) {
  <p id={id} on.mount={Window.scroll_into_view(id)}>children()</p>
}

pub view Banner(id: HtmlName, children: view()) {
  // The focus would otherwise take a short screen down, and leave the page's title under this.
  task scroll_to_top { Window.scroll("html", 0, 0) }

  <div class="banner" role="alert"><Message id={id}>children()</Message></div>
}
