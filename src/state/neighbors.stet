// Finds a moment's neighbors among the saved rows, so that the rules can check an answer's order.
// ruling.stet has a search of its own. Keep the two apart, since this one checks that one.
part of state

spec fn State.found_at(self, id: Text, at: Second) -> Second? { @marks.row((id, at))?.found() }

// Whether nothing was found strictly between these two seconds of a pairing's original.
spec fn State.is_clear(self, id: Text, from: Int, to: Int) -> Bool {
  every at: Second {
    if from < at < to { @found_at(id, at) is none }
  }
}

// Whether the answer falls strictly between those of the nearest found moments on each side.
spec fn State.keeps_order(self, id: Text, at: Second, answer: Answer) -> Bool {
  :found(second) = answer else return true
  every other: Second {
    if @found_at(id, other) is some(its) {
      (if other < at and @is_clear(id, other, at) { its < second })
        and (if at < other and @is_clear(id, at, other) { second < its })
    }
  }
}

fn State.is_in_order(self, key: MomentKey, answer: Answer) -> Bool {
  claim result == @keeps_order(key.0, key.1, answer)

  :found(second) = answer else return true
  if @found_before(key) is some(earlier) and earlier.export >= second { return false }
  if @found_after(key) is some(later) and later.export <= second { return false }
  true
}

data Neighbor { at: Second, export: Second }

fn State.found_before(self, key: MomentKey) -> Neighbor? {
  claim if result is some(it) { it.at < key.1 and @found_at(key.0, it.at) == it.export }
  claim @is_clear(key.0, if result is some(it) { Int(it.at) } else { -1 }, key.1)

  for row in @marks.all().under(key.0).before(key).reversed() {
    invariant every at: Second {
      if at < key.1 and _rest.rows_left().get((key.0, at)) is none { @found_at(key.0, at) is none }
    }

    if row.value().found() is some(export) { return Neighbor { at: row.key().1, export } }
  }

  none
}

fn State.found_after(self, key: MomentKey) -> Neighbor? {
  claim if result is some(it) { key.1 < it.at and @found_at(key.0, it.at) == it.export }
  claim @is_clear(key.0, key.1, if result is some(it) { Int(it.at) } else { Int.max_value() })

  for row in @marks.all().under(key.0).after(key) {
    invariant every at: Second {
      if key.1 < at and _rest.rows_left().get((key.0, at)) is none { @found_at(key.0, at) is none }
    }

    if row.value().found() is some(export) { return Neighbor { at: row.key().1, export } }
  }

  none
}
