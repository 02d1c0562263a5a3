// The limit on a pairing's moments. A second is *booked* once it has a moment or a claim, so that a
// claim keeps room for its answer. `State.rules` holds each change to the limit in three ways:
// - `keeps_room` is the rule, that a change can't book a second beyond the limit. It's checked on
//   every write, and it's proved that no route breaks it.
// - `books_within_limit` says the same in a proof's terms, and never runs. From it,
//   `always_has_room` in proofs/room.stet shows that a pairing never outgrows the limit.
// - `keeps_moment_limit` counts just the moments. Only the answer to a claim that an older build
//   gave in a full pairing can break it, so it's checked but not proved, and the viewer gets 409.
part of state

// A long season takes about 20,000.
const max_marks = 100_000

const too_many_moments: Literal = "This pairing has too many moments."

pub fn no_room() -> error.Error { error.conflict("{too_many_moments}") }

// How many moments the pairing would have if all of its claims were answered. Expired ones count
// for as long as they're saved, since setting the clock back would bring them to life.
fn State.booked(self, id: Str) -> Int {
  claim result == @booked_count(id)

  claimed = @claims.keys_in(:under(id))
  proof counts_reserved(self, id, claimed)
  @marks.count_under(id) + claimed.count(key => not @marks.has(key))
}

// Returns whether the pairing can take one more moment. If it's full, this first ends its expired
// claims on new moments, so that none can come back for room that has gone to someone else.
pub fn State.make_room(edit self, id: Str, now: Moment) -> Bool {
  claim result == (@booked_count(id) < max_marks)
  claim identical(self, State { ..old self, claims: @claims })
    and @lacks_only_expired(old self, now)

  // Only live claims keep anyone out.
  claim result or every at: Second {
    if @marks.row((id, at)) is none and @claims.row((id, at)) is some(held) { now < held.expires }
  }

  if @booked(id) < max_marks { return true }
  keys = @claims.keys_in(:under(id))
  for done, key in keys {
    invariant @lacks_only_expired(old self, now)
    invariant every i in 0..done {
      if @marks.row(keys[i]) is none and @claims.row(keys[i]) is some(held) { now < held.expires }
    }

    if not @marks.has(key) and @holder(key, now) is none { @claims.remove(key) }
  }

  @booked(id) < max_marks
}

// Whether the pairing has room for each new moment that a change claims, renews or adds unclaimed.
fn keeps_room(before: State, after: State) -> Bool {
  claims_fit = after.claims.all_changes(before.claims, (key, _, now) => {
    now is none or after.marks.has(key) or after.booked(key.0) <= max_marks
  })

  claims_fit and after.marks.all_changes(before.marks, (key, was, _) => {
    was is not none or before.claims.has(key) or after.booked(key.0) <= max_marks
  })
}

// Whether each pairing that gains a moment is still within the limit.
fn keeps_moment_limit(before: State, after: State) -> Bool {
  after.marks.all_changes(before.marks, ((id, _), was, _) => {
    was is not none or after.marks.count_under(id) <= max_marks
  })
}
