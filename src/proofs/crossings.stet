// Proves that saving a ruling leaves no answer out of order on one viewer's word.
part of state

// Whether all the moments strictly between these two seconds have been settled as missing.
spec fn State.is_missing_between(self, id: Text, from: Int, to: Int) -> Bool {
  every at: Second {
    if from < at < to and @marks.row((id, at)) is some(standing) {
      standing.in_use() is some(:missing)
    }
  }
}

// Whether these two moments are neighbors that pass or tie, with no open moment between them.
spec fn State.is_crossing(self, id: Text, left: Second, right: Second) -> Bool {
  left < right
    and @found_at(id, left) is some(earlier)
    and @found_at(id, right) is some(later)
    and earlier >= later
    and @is_missing_between(id, left, right)
}

spec fn State.are_confirmed(self, id: Text, left: Second, right: Second) -> Bool {
  @standing((id, left)) is :confirmed(_) and @standing((id, right)) is :confirmed(_)
}

spec fn State.has_confirmed_crossings(self) -> Bool {
  every id: Text {
    every left: Second {
      every right: Second {
        if @is_crossing(id, left, right) { @are_confirmed(id, left, right) }
      }
    }
  }
}

pub proof fn starts_with_confirmed_crossings() { claim State {}.has_confirmed_crossings() }

// Whether `after` is `before` with a ruling on the moment `at` saved.
spec fn is_ruled(before: State, after: State, id: Text, at: Second) -> Bool {
  before.standing((id, at)) is :asked | :disputed(_)
    and after.marks.row((id, at)) is not none
    and every key: MomentKey {
      key == (id, at)
        or after.marks.row(key) == before.marks.row(key)
        or (key.0 == id and is_held_again(before.marks.row(key), after.marks.row(key)))
    }
}

// Whether the survey has just the pairing's saved moments.
spec fn State.is_read_as(self, id: Text, survey: Survey) -> Bool {
  (every mark in survey.marks { @marks.row((id, mark.at)) == mark.standing }) and every at: Second {
    if @marks.row((id, at)) is not none {
      any mark in survey.marks { mark.at == at }
    }
  }
}

// Whether an answer in use at `at` is confirmed if it breaks the order, and no neighbor that it
// upsets has just one viewer's word.
spec fn State.has_settled(self, id: Text, at: Second, survey: Survey) -> Bool {
  answer = @standing((id, at)).in_use() else return true
  (@standing((id, at)) is :confirmed(_) or not ruling.breaks_order(survey.marks, at, answer))
    and every mark in survey.marks {
      if ruling.is_upset(survey.marks, at, answer, mark) {
        @standing((id, mark.at)) is not :accepted(_)
      }
    }
}

proof fn ruling_keeps_crossings(before: State, after: State, id: Text, at: Second, survey: Survey) {
  require before.has_confirmed_crossings(), before.is_read_as(id, survey)
  require is_ruled(before, after, id, at), after.has_settled(id, at, survey)
  claim after.has_confirmed_crossings()

  prove every other: Text {
    every left: Second {
      every right: Second {
        if after.is_crossing(other, left, right) { after.are_confirmed(other, left, right) }
      }
    }
  } by {
    pair_is_confirmed(before, after, id, at, survey, other, left, right)
  }
}

proof fn pair_is_confirmed(
  before: State,
  after: State,
  id: Text,
  at: Second,
  survey: Survey,
  other: Text,
  left: Second,
  right: Second,
) {
  require before.has_confirmed_crossings(), before.is_read_as(id, survey)
  require is_ruled(before, after, id, at), after.has_settled(id, at, survey)
  claim if after.is_crossing(other, left, right) { after.are_confirmed(other, left, right) }

  if not after.is_crossing(other, left, right) { return }

  // A pair that's away from the ruled moment crossed before too, so it was already confirmed.
  if other != id or at < left or right < at {
    prove before.is_crossing(other, left, right)
    return
  }

  // Any other pair is that moment and a neighbor, or its two neighbors, so the ruling saw it.
  prove ruling.is_clear(survey.marks, left, right)
}
