// Proves that a pairing always has room for the answers to its claims.
part of state

// Whether there's a claim on this second, but no moment yet.
spec fn State.is_reserved(self, id: Text, at: Int) -> Bool {
  second = Second.of(at) else return false
  @claims.row((id, second)) is not none and @marks.row((id, second)) is none
}

spec fn State.reserved(self, id: Text) -> [Int] {
  opaque

  claim result.all_distinct(at => at)
  claim every at in result { @is_reserved(id, at) }
  claim every at: Int {
    if @is_reserved(id, at) { result.has(at) }
  }

  range_list(0, max_length + 1).filter(at => @is_reserved(id, at))
}

// What `State.booked` returns.
spec fn State.booked_count(self, id: Text) -> Int {
  @marks.count_in(:under(id)) + @reserved(id).size
}

pub proof fn starts_with_room(id: Text) { claim State {}.booked_count(id) == 0 }

// A pairing that's within its limit stays so after any change that passes the rules, so the limit
// on moments never refuses an answer. `was` and `now` list its moments.
pub proof fn always_has_room(
  before: State,
  after: State,
  id: Text,
  was: [MomentKey],
  now: [MomentKey],
) {
  require was == before.marks.keys_in(:under(id)), now == after.marks.keys_in(:under(id))
  require before.booked_count(id) <= max_marks, books_within_limit(before, after)
  claim now.size <= after.booked_count(id) <= max_marks

  if books_nothing(before, after, id) { books_no_more(before, after, id, was, now) }
}

spec fn State.is_booked(self, key: MomentKey) -> Bool {
  @marks.row(key) is not none or @claims.row(key) is not none
}

// Whether each pairing in which a change books another second is then within its limit.
spec fn books_within_limit(before: State, after: State) -> Bool {
  every key: MomentKey {
    if after.is_booked(key) and not before.is_booked(key) { after.booked_count(key.0) <= max_marks }
  }
}

spec fn books_nothing(before: State, after: State, id: Text) -> Bool {
  every at: Second {
    if after.is_booked((id, at)) { before.is_booked((id, at)) }
  }
}

// Whether the claims are those of `before`, but for some that had expired.
spec fn State.lacks_only_expired(self, before: State, now: Moment) -> Bool {
  every key: MomentKey {
    @claims.row(key) == before.claims.row(key)
      or (@claims.row(key) is none and before.claims.row(key) is some(held) and held.expires <= now)
  }
}

spec fn State.has_moments(self, id: Text, keys: [MomentKey]) -> Bool {
  keys.all_distinct(key => key)
    and (every key in keys { key.0 == id and @marks.row(key) is not none })
    and every at: Second {
      if @marks.row((id, at)) is not none { keys.has((id, at)) }
    }
}

proof fn books_no_more(before: State, after: State, id: Text, was: [MomentKey], now: [MomentKey]) {
  require books_nothing(before, after, id), before.has_moments(id, was), after.has_moments(id, now)
  claim now.size + after.reserved(id).size <= was.size + before.reserved(id).size

  pigeonhole(
    now.map(key => Int(key.1)) + after.reserved(id),
    at => at,
    was.map(key => Int(key.1)) + before.reserved(id),
  )
}

proof fn counts_reserved(state: State, id: Text, claimed: [MomentKey]) {
  require claimed.all_distinct(key => key)
  require every key in claimed { key.0 == id and state.claims.row(key) is not none }
  require every at: Second {
    if state.claims.row((id, at)) is not none { claimed.has((id, at)) }
  }

  claim state.reserved(id).size == claimed.count(key => state.marks.row(key) is none)

  keys = claimed.filter(key => state.marks.row(key) is none)
  pigeonhole(keys, key => Int(key.1), state.reserved(id))
  pigeonhole(state.reserved(id), at => at, keys.map(key => Int(key.1)))
}

proof fn reserves_no_more(before: State, after: State, id: Text, except: [Int]) {
  require every at: Int {
    if after.is_reserved(id, at) { before.is_reserved(id, at) or except.has(at) }
  }

  claim after.reserved(id).size <= before.reserved(id).size + except.size

  pigeonhole(after.reserved(id), at => at, before.reserved(id) + except)
}
