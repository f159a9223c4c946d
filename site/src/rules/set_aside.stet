// What becomes of the pairings that a gig cancels.
import json { Json }
import ./plan { Pairing }

// The pupils whose lessons, and whose places, were set aside and can't come back.
pub data Dropped { lessons: List<Int> = [], places: List<Int> = [] }

pub Dropped is Json {
  lessons as "dropped"
  places as "dropped_places"
}

pub spec fn is_named_as_dropped(pairing: Pairing, dropped: Dropped) -> Bool {
  if pairing.is_place() {
    dropped.places.has(pairing.pupil)
  } else {
    dropped.lessons.has(pairing.pupil)
  }
}

pub fn Dropped.add(edit self, lost: [Pairing]) {
  claim every pairing in lost { is_named_as_dropped(pairing, self) }

  for pairing in lost {
    edit pupils = if pairing.is_place() { @places } else { @lessons }
    pupils.push(pairing.pupil)
  }
}
