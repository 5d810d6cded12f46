// The page's address, which names a friend's concert and says when practice is on. So a reload
// stays in practice, and a friend's link doesn't. Nothing else reads the address or rewrites it.
import router
import ./concert { Number }

// Where the listener can go.
pub type Place = practice | concert | new_concert

// The address had a concert that can't be read, and the listener hasn't yet moved on.
pub var warns_of_link = has_link() and linked_number() is none

fn has_link() -> Bool { router.query("concert") is not none }

pub fn linked_number() -> Number? { Number.of(try router.query("concert")?.to_int()) }

pub fn is_practice() -> Bool { router.query("practice") is not none }

// The listener moves on by starting a song, or by going somewhere else.
pub fn end_warning() { @warns_of_link = false }

pub fn go_to(place: Place) {
  end_warning()
  rewrite(place)
}

// Opening in practice isn't moving on, so a warning stays.
task tidy_practice_link {
  if is_practice() { rewrite(:practice) }
}

fn rewrite(place: Place) {
  match (place, linked_number()) {
    (:practice, some(number)) => router.replace("?concert={number}&practice")
    (:practice, none) => router.replace("?practice")
    (:concert, some(number)) => router.replace("?concert={number}")
    (:concert, none) => router.replace("?")
    // Otherwise a reload would go back to the concert that a friend had linked to.
    (:new_concert, _) => if has_link() { router.replace("?") }
  }
}
