// The concert that's being played, and how far the listener has got.
import router
import ./concert { Concert, Number }
import ./performance

pub type Phase = waiting | listening | searching

pub var current = Concert(number_in_address() else random_number())
pub var phase = Phase.waiting

pub live journey = @current.journey()

fn number_in_address() -> Number? { Number.of(try router.query("concert")?.to_int()) }

fn random_number() -> Number { 1 + Random.below(concert.last_number) }

pub action listen() {
  restart if running

  @phase = :listening
  await performance.perform(@current.song().phrases)
  @phase = :searching
}

// A song can't be paused, since the point is to carry its first note through all of it.
pub fn go_to_start() {
  listen.stop()
  performance.stop(0)
  @phase = :waiting
}
