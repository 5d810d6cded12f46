// The parts of the panel that only practice has, and the ways in and out of it.
import icons { Icon }
import ../conductor
import ../guide { Guide }
import ../journey { most_lifts }
import ../level { Level }
import ../navigation
import ../practice
import ../wording

pub view PracticeButton() {
  <button on.click={navigation.start_practice()}>"Practice"</button>
}

pub view BackButton() {
  <button class="ghost" on.click={navigation.leave_practice()}>
    <Icon name={icons.arrow_left}/>"Back to the concert"
  </button>
}

pub view LevelAndBest() {
  <p class="eyebrow">"Practice · {wording.level(practice.standing.level)}"</p>
  if practice.standing.best is some(best) {
    <p class="best">"Best with no guide: {best.with_noun("lift", "lifts")}"</p>
  }
}

table promise(guide: Guide) -> Str {
  :full => "A soft guide hums home until the amen."
  :part => "A soft guide hums home until the last chorus."
  :off  => "No guide this time. Carry home by yourself."
}

pub view PracticeStart() {
  live chosen = practice.standing.level

  <h2>"Train your ear."</h2>
  <p>{promise(@chosen.guide)} " Find it twice in a row to move up."</p>
  <div class="level">
    <label>
      "Lifts"
      <select
        value={@chosen.lifts}
        on.change={navigation.choose_level(Level { ..@chosen, lifts: value })}
      >
        for lifts in 1..=most_lifts {
          <option value="{lifts}">{lifts.with_noun("lift", "lifts")}</option>
        }
      </select>
    </label>
    <label>
      "Guide"
      <select
        value={@chosen.guide}
        on.change={navigation.choose_level(Level { ..@chosen, guide: value })}
      >
        for guide in Guide.all { <option value={guide.name}>{guide.label}</option> }
      </select>
    </label>
  </div>
  <div class="actions">
    <button class="primary" autofocus on.click={conductor.listen()}>
      <Icon name={icons.play}/>"Hear the choir"
    </button>
    <BackButton/>
  </div>
}
