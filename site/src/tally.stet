// Adds up how some songs went.
import json { Json }
import ./concert { Outcome }
import ./pitch { octave }
import ./verdict { Verdict }

// A lost answer has no pull, so the average pull is only over the songs that were `measured`.
pub data Tally {
  songs: Size = 0,
  found: Size = 0,
  total_miss: Size = 0,
  measured: Size = 0,
  total_pull: Size = 0,
}

pub Tally is Json

spec fn Tally.adds_up(self, outcomes: [Outcome]) -> Bool {
  @songs == outcomes.size
    and @found == outcomes.count(outcome => outcome.verdict().is_home())
    and @total_miss == outcomes.sum(outcome => outcome.verdict().miss.abs())
    and @measured == outcomes.count(outcome => outcome.verdict().pull is not none)
    and @total_pull == outcomes.sum(outcome => outcome.verdict().pull else 0)
}

pub fn Tally.of(outcomes: [Outcome]) -> Tally {
  claim result.adds_up(outcomes)

  var tally = Tally {}
  for done, outcome in outcomes {
    invariant tally.adds_up(outcomes[..done])

    tally.add(outcome.verdict())
  }

  tally
}

pub fn Tally.add(edit self, verdict: Verdict) {
  @songs += 1
  @total_miss += verdict.miss.abs()
  if verdict.is_home() { @found += 1 }
  if verdict.pull is some(pull) {
    @measured += 1
    @total_pull += pull
  }
}

// No song adds as much as an octave to any total.
fn Tally.has_room(self) -> Bool {
  totals = [@songs, @found, @total_miss, @measured, @total_pull]
  totals.all(total => Size.of(total + octave) is not none)
}

pub fn Tally.average_miss(self) -> Int? { average(@total_miss, @songs) }

pub fn Tally.average_pull(self) -> Int? { average(@total_pull, @measured) }

pub fn Tally.percent_found(self) -> Int? { average(100 * @found, @songs) }

fn average(total: Int, count: Int) -> Int? {
  require total >= 0 and count >= 0
  claim (result is none) == (count == 0)
  claim if result is some(mean) { -count < 2 * (mean * count - total) <= count }

  if count == 0 { none } else { (total + count / 2) / count }
}

// Every song that has been answered, by its number of lifts.
pub data History { by_lifts: Map<Int, Tally> = Map() }
pub History is Json

pub fn History.add(edit self, outcome: Outcome) {
  claim never panics  // A history comes from storage, so it can hold any counts.

  edit tally = @by_lifts.get_or_insert(outcome.journey.lifts.size, Tally {})
  if tally.has_room() { tally.add(outcome.verdict()) }
}

pub fn History.after(self, lift_count: Int) -> Tally { @by_lifts.get(lift_count) else Tally {} }
