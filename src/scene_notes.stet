// Says where a scene note plays in the other version, given what each of its seconds converts to.
import json { Json }
import ./time_map { Conversion }
import ./version { Position, Version }

pub type Status = matched | trimmed | removed | added | uncertain

// Seconds of one episode, with both ends included.
pub data Place { episode: Int, first: Int, last: Int }

pub data MovedNote { status: Status, places: List<Place> }
pub MovedNote is Json

pub fn moved(conversions: [Conversion], other: Version) -> MovedNote {
  MovedNote { status: status_of(conversions), places: places_of(conversions, other) }
}

// One uncertain second outweighs the rest, since nobody knows yet what's left of the note.
fn status_of(conversions: [Conversion]) -> Status {
  if conversions.has(:uncertain) { return :uncertain }
  if conversions.all(it => it is :matched(_)) { return :matched }
  if conversions.any(it => it is :matched(_)) { return :trimmed }
  if conversions.has(:removed) { :removed } else { :added }
}

fn Place.is_continued_by(self, next: Position) -> Bool {
  next.episode == @episode and next.second == @last + 1
}

fn places_of(conversions: [Conversion], other: Version) -> List<Place> {
  var places = List<Place>()
  for conversion in conversions {
    :matched(second) = conversion else continue
    next = other.position_of(second)
    if edit places.last() is some(place) and place.is_continued_by(next) {
      place.last = next.second
    } else {
      places.push(Place { episode: next.episode, first: next.second, last: next.second })
    }
  }

  places
}
