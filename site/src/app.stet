import widgets/toasts
import ./concert { Concert }
import ./game
import ./performance
import ./saved
import ./soloist
import ./sound/speakers { Speakers, WebAudio }
import ./views/finale { Finale }
import ./views/panel { Panel }
import ./views/progress { Progress }
import ./views/stage { Stage }

with Speakers = WebAudio {}

// Every note gets to the speakers by way of one of these two, whose claims say which note it is.
claim never uses Speakers.play except [performance.perform]
claim never uses Speakers.hold except [soloist.sing]

// Home is only asked for after a song that was sung to its end.
claim before game.ask_for_home() { performance.perform_song returned _ }

// A concert is only ever opened with the answers that this tab has saved for it.
claim never uses Concert.new except [saved.resume]

view Page() {
  <div class="page dark">
    <header>
      <h1>"Remember the " <em>"First Key"</em></h1>
      <Progress/>
    </header>
    <main>
      if game.phase == :finished {
        <Finale/>
      } else {
        <Stage/>
        <Panel/>
      }
    </main>
    <toasts.ToastList/>
  </div>
}
