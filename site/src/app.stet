import widgets/toasts
import ./address
import ./bookmark { Bookmark }
import ./concert { Concert }
import ./game
import ./level { Standing }
import ./performance
import ./practice
import ./question
import ./saved
import ./soloist
import ./sound/speakers { Speakers, WebAudio }
import ./tally { History }
import ./views/finale { Finale }
import ./views/link_warning { LinkWarning }
import ./views/panel { Panel }
import ./views/progress { Progress }
import ./views/stage { Stage }

with Speakers = WebAudio {}

// Every note gets to the speakers by way of one of these three, whose claims say which note it is.
claim never uses Speakers.play except [performance.perform]
claim never uses Speakers.hold except [soloist.sing]
claim never uses Speakers.accompany except [question.accompany_voice]

// Home is only asked for after a song that was sung to its end.
claim before game.ask_for_home() { performance.perform_song returned _ }

// A concert is only ever opened with the answers that this tab has saved for it.
claim never uses Concert.new except [saved.resume]

// Neither practice nor a further try gives a concert an answer, or adds to the history.
claim before game.answer_in_concert(_) {
  practice.current is none and game.current.outcome() is none
}

claim never uses Concert.answer except [game.answer_in_concert, saved.resume]
claim never uses Bookmark.keep except [game.answer_in_concert]
claim never uses History.add except [game.answer_in_concert]

// Of all answers, only a practice song's first moves the level, the streak or the best.
claim before practice.answer(_) { practice.current is some(sung) and sung.first_answer is none }
claim before saved.count_practice(answered) { practice.current == answered }
claim never uses saved.count_practice except [practice.answer]
claim never uses Standing.count except [saved.count_practice]

view Page() {
  if address.warns_of_link { <LinkWarning/> }
  <div class="page dark">
    <header>
      <h1>"Remember the " <em>"First Key"</em></h1>
      <Progress/>
    </header>
    <main>
      if game.phase == :finished {
        <Finale/>
      } else {
        <Stage/>
        <Panel/>
      }
    </main>
    <toasts.ToastList/>
  </div>
}
