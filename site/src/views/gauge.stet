// Shows the answer against the staircase, as a tide that has risen from the first key.
import ../staircase { Revealed }

pub view Gauge(picture: Revealed) {
  <div class="gauge" aria-hidden="true" style.--first="{picture.first}%">
    <Span class="tide" from={picture.first} to={picture.answer}/>
    <Span class="rail" from={picture.first} to={picture.last}/>
    <div class="mark first" style.bottom="{picture.first}%"><span>"First key"</span></div>
    <div class="mark last" style.bottom="{picture.last}%"><span>"Last key"</span></div>
    <div class="mark yours" style.bottom="{picture.answer}%"><span>"You"</span></div>
  </div>
}

view Span(from: F64, to: F64, ...div) {
  <div style.bottom="{min(from, to)}%" style.height="{(to - from).abs()}%" ...></div>
}
