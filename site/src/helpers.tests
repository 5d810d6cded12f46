import ./pitch { Pitch }
import ./sound/score { Score }
import ./sound/speakers { Speakers }

pub data FakeSpeakers {}

pub FakeSpeakers is Speakers {
  fn play(self, _score: Score) {}
  fn hold(self, _pitch: Pitch) {}
  fn hush(self) {}
}
