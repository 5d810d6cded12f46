// The end of a concert: every song's staircase, and what they add up to.
import browser
import icons { Icon }
import widgets/toasts
import ../concert { Outcome }
import ../game
import ../navigation
import ../staircase
import ../tally { Tally }
import ../wording
import ./history { HistoryChart }
import ./practice_panel { PracticeButton }

pub view Finale() {
  live outcomes = game.current.outcomes()
  live total = Tally.of(@outcomes)

  <ol class="songs" aria-label="Your songs">
    for index, outcome in @outcomes key index {
      <li class.found={outcome.verdict().is_home()}>
        <SmallStaircase outcome={outcome}/>
        <div>
          <b>{wording.headline(outcome)}</b> " " <small>{wording.route(outcome.journey)}</small>
        </div>
        <div class="pull">
          <b>{wording.percent(outcome.verdict().pull)}</b> " " <small>"pull"</small>
        </div>
      </li>
    }
  </ol>
  <section class="panel" aria-label="How it went">
    <p class="eyebrow">"Concert no. {game.current.number}"</p>
    <h2 tabindex="-1" autofocus>"You found home in {@total.found} of {@total.songs} songs."</h2>
    <dl>
      <div class="pull">
        <dt>"Average pull"</dt><dd>{wording.percent(@total.average_pull())}</dd>
      </div>
      if @total.average_miss() is some(miss) {
        <div><dt>"Average miss"</dt><dd>{wording.distance(miss)}</dd></div>
      }
    </dl>
    <div class="actions">
      <button class="primary" on.click={navigation.new_concert()}>"New concert"</button>
      <PracticeButton/>
      <button on.click={await challenge(@total)}>
        <Icon name={icons.link}/>"Challenge a friend"
      </button>
    </div>
    <p class="hint">"Your friend will hear the same five songs."</p>
    <HistoryChart/>
  </section>
}

fn challenge(total: Tally) {
  link = "{window.location.origin}{window.location.pathname}?concert={game.current.number}"
  boast = "I remembered the first key in {total.found} of {total.songs} songs. Can you? {link}"
  if await Clipboard.write(boast) {
    toasts.show("Your score and a link are copied.", kind: :success)
  } else {
    toasts.show("Send them this link: {link}", duration: 0s)
  }
}

view SmallStaircase(outcome: Outcome) {
  live picture = staircase.revealed(outcome)

  // Levels go up the page, and SVG's coordinates go down it.
  <svg viewBox="0 -62 100 52" preserveAspectRatio="none" aria-hidden="true">
    for step in @picture.steps {
      <rect x={step.left} y={-step.level} width={step.width - 1.0} height={step.level}/>
    }
    <path d="M0 {-@picture.answer} h99"/>
  </svg>
}
