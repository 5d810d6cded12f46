import widgets/toasts
import ./game
import ./performance
import ./soloist
import ./sound/speakers { Speakers, WebAudio }
import ./views/finale { Finale }
import ./views/panel { Panel }
import ./views/progress { Progress }
import ./views/stage { Stage }

with Speakers = WebAudio {}

// Nothing gets to the speakers without the claims that these two make.
claim never uses Speakers.play except [performance.perform]
claim never uses Speakers.hold except [soloist.sing]

view Page() {
  <div class="page dark">
    <header>
      <h1>"Remember the " <em>"First Key"</em></h1>
      <Progress/>
    </header>
    <main>
      if game.phase == :finished {
        <Finale/>
      } else {
        <Stage/>
        <Panel/>
      }
    </main>
    <toasts.ToastList/>
  </div>
}
