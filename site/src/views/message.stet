// Something that the listener has to be told. The page scrolls to it, if it appears out of sight.
pub view Message(id: HtmlName, children: view()) {
  <p id={id} on.mount={Window.scroll_into_view(id)}>children()</p>
}
