// What the choir is doing at this moment.
import ./chart { tick }
import ./guide { Guide }
import ./song { Phrase, Song, Syllable }
import ./sound/score { Score }
import ./sound/speakers { Speakers }

const shortest_wait = 20ms
const longest_wait = 250ms

// The sound counts as held up once it has stood still for this long.
const patience = 3s

// The browser couldn't play the sound.
pub data NoSound {}

pub var phrase: Phrase? = none
pub var syllable_index = 0
pub var is_held_up = false

// Whether the speakers have reached the first note of what's being sung.
pub var has_sounded = false

// The choir stays on a step after it has stopped singing.
pub var step = 0

pub live syllable: Syllable? = @phrase?.syllables.get(@syllable_index)
pub live is_guide_humming = @phrase?.guide is not none and not @is_held_up

pub fn perform_song(song: Song, guide: Guide) {
  claim before Speakers.play(played) {
    played.sings(song.phrases) and played.asks_for(song.journey)
  }

  claim before Speakers.play(played) { played.only_guides_home(song.journey) }

  // Nothing is left humming when home is asked for.
  claim after Speakers.play(_) returned _ { fails or Speakers.hush called }

  // A song only counts as sung on the speakers' own word.
  claim if succeeds { last Speakers.progress returned some(_) }

  guided = guide.join(song)
  prove score.is_guided(guided, song)
  await perform(guided)
}

// Sings the phrases, and returns when they're over. After a failure, the caller has to `stop`.
pub fn perform(phrases: List<Phrase>) {
  claim before Speakers.play(played) { played.sings(phrases) and played.hums(phrases) }
  claim Speakers.play.calls.size == 1
  claim if succeeds and phrases.any(phrase => phrase.syllables.size > 0) {
    last Speakers.progress returned some(_)
  }

  Speakers.play(Score.of(phrases))

  began = Clock.monotonic()
  var due = score.lead_in
  for done, current in phrases {
    invariant if phrases[..done].any(phrase => phrase.syllables.size > 0) {
      last Speakers.progress returned some(_)
    }

    @phrase = current
    @step = current.step
    for index, sung in current.syllables {
      invariant if index > 0 or phrases[..done].any(phrase => phrase.syllables.size > 0) {
        last Speakers.progress returned some(_)
      }

      @syllable_index = index
      due = due + tick * sung.ticks
      await reach(due, began)
    }
  }

  stop(@step)
}

// Waits until this much of the score has been played. The sound can start late or be suspended, so
// only the speakers can tell.
fn reach(due: Duration, began: MonotonicTime) {
  claim if succeeds { last Speakers.progress returned some(heard) and heard >= due }

  var last_played: Duration? = none, moved_at = began
  loop {
    now = Clock.monotonic()
    played = Speakers.progress(now - began) else fail NoSound {}
    if last_played != played { moved_at = now }
    last_played = played
    @has_sounded = played >= score.lead_in
    @is_held_up = now - moved_at >= patience
    if played >= due { return }
    await sleep((due - played).clamp(shortest_wait, longest_wait))
  }
}

pub fn stop(on_step: Int) {
  Speakers.hush()
  @phrase = none
  @is_held_up = false
  @has_sounded = false
  @step = on_step
}
