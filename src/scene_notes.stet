// Says where a scene note plays in the other version, given what each of its seconds converts to.
import json { Json }
import ./time_map { Conversion }
import ./version { Position, Version }

// A single time has one of these too, but is never `trimmed`.
pub type Status = matched | trimmed | removed | added | uncertain

// Seconds of one episode, with both ends included.
pub data Place { episode: Int, first: Int, last: Int }

pub data MovedNote { status: Status, places: List<Place> }
pub MovedNote is Json

// Whether it's the right reply for a note whose seconds convert to these, one at a time.
pub spec fn MovedNote.reports(self, conversions: [Conversion], other: Version) -> Bool {
  @status.describes(conversions)
    and seconds_in(@places, other) == matched_seconds(conversions)
    and (every place in @places { place.is_in(other) })
    and are_joined(@places)
}

pub spec fn MovedNote.plays_at(self, second: Int, other: Version) -> Bool {
  seconds_in(@places, other).has(second)
}

spec fn Status.describes(self, conversions: [Conversion]) -> Bool {
  match self {
    :matched => every it in conversions { it is :matched(_) }
    :trimmed => (any it in conversions { it is :matched(_) })
      and (any it in conversions { it is :removed | :added })
      and every it in conversions { it is not :uncertain }
    :removed => every it in conversions { it is :removed }
    :added => every it in conversions { it is :added }
    :uncertain => any it in conversions { it is :uncertain }
  }
}

spec fn matched_seconds(conversions: [Conversion]) -> [Int] {
  claim every second in result { conversions.has(:matched(second)) }

  last = conversions.last() else return []
  matched_seconds(conversions[..conversions.size - 1])
    + if last is :matched(second) { [second] } else { [] }
}

// The seconds of the version that play in these places, one place after another.
spec fn seconds_in(places: [Place], version: Version) -> [Int] {
  place = places.last() else return []
  if not place.is_in(version) { return [] }
  start = version.episodes[..place.episode - 1].sum()
  seconds_in(places[..places.size - 1], version)
    + range_list(start + place.first, start + place.last + 1)
}

spec fn Place.is_in(self, version: Version) -> Bool {
  1 <= @episode <= version.episodes.size and 0 <= @first <= @last < version.episodes[@episode - 1]
}

// Whether no place picks up on the very next second after the one before it.
spec fn are_joined(places: [Place]) -> Bool {
  every i in 1..places.size {
    places[i].episode != places[i - 1].episode or places[i].first != places[i - 1].last + 1
  }
}

// Only the original has removed seconds, and only the export has added ones.
spec fn are_from_one_version(conversions: [Conversion]) -> Bool {
  (every it in conversions { it is not :removed }) or every it in conversions { it is not :added }
}

pub fn moved(conversions: [Conversion], other: Version) -> MovedNote {
  claim if are_from_one_version(conversions) { result.reports(conversions, other) }

  MovedNote { status: status_of(conversions), places: places_of(conversions, other) }
}

// One uncertain second outweighs the rest, since nobody knows yet what's left of the note.
fn status_of(conversions: [Conversion]) -> Status {
  claim if are_from_one_version(conversions) { result.describes(conversions) }

  if conversions.has(:uncertain) { return :uncertain }
  if conversions.all(it => it is :matched(_)) { return :matched }
  if conversions.any(it => it is :matched(_)) { return :trimmed }
  if conversions.has(:removed) { :removed } else { :added }
}

fn Place.is_continued_by(self, next: Position) -> Bool {
  next.episode == @episode and next.second == @last + 1
}

fn places_of(conversions: [Conversion], other: Version) -> List<Place> {
  claim seconds_in(result, other) == matched_seconds(conversions)
  claim every place in result { place.is_in(other) }
  claim are_joined(result)

  var places = List<Place>()
  for i, conversion in conversions {
    invariant seconds_in(places, other) == matched_seconds(conversions[..i])
    invariant every place in places { place.is_in(other) }

    :matched(second) = conversion else continue
    next = other.position_of(second)
    if edit places.last() is some(place) and place.is_continued_by(next) {
      place.last = next.second
    } else {
      places.push(Place { episode: next.episode, first: next.second, last: next.second })
    }
  }

  places
}
