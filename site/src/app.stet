import ./sound/speakers { Speakers, WebAudio }
import ./views/panel { Panel }
import ./views/stage { Stage }

with Speakers = WebAudio {}

view Page() {
  <div class="page dark">
    <header><h1>"Remember the " <em>"First Key"</em></h1></header>
    <main>
      <Stage/>
      <Panel/>
    </main>
  </div>
}
