// The rules that every change to the stored data has to pass. Each `keeps_rule` or `guard_rule` is
// checked on every write, and each `proved require` is proved for every route and job. Their
// conditions follow `rules`, in the same order.
part of state

pub State is saved_state.Stored {
  keeps_members = true

  // This runs after every change, whichever route made it. If a rule is broken, nothing is saved.
  // Each `proved require` has to stay here, since the routes can't prove one that's in a helper.
  fn rules(before: State, after: State, edit tx: Tx) {
    // A new table won't compile until it's listed here.
    State { pairings: _, marks: _, claims: _ } = after

    by_editor = changes_pairings_as_editor(before, after, tx)
    kept_by_editor = tx.keeps_rule("only an editor changes a pairing", by_editor)
    proved require kept_by_editor

    alone = changes_tolerance_alone(before, after)
    kept_alone = tx.keeps_rule("changing the tolerance changes no answer or claim", alone)
    proved require kept_alone

    own_claims = changes_own_claims(before, after, tx)
    kept_own_claims = tx.keeps_rule("nobody makes or takes over another viewer's claim", own_claims)
    proved require kept_own_claims

    by_holder = answers_as_holder(before, after, tx)
    kept_by_holder = tx.keeps_rule("only its holder answers a moment", by_holder)
    proved require kept_by_holder

    vouched = uses_vouched_answers(before, after, tx)
    kept_vouched = tx.keeps_rule("a missing or out-of-order answer needs a second viewer", vouched)
    proved require kept_vouched

    named = answers_in_own_name(before, after, tx)
    kept_named = tx.keeps_rule("an answer is saved in its own viewer's name", named)
    proved require kept_named

    first_time = answers_for_first_time(before, after, tx)
    tx.guard_rule("nobody answers a held moment twice", first_time)

    discards = discards_as_editor(before, after, tx)
    kept_discards = tx.keeps_rule("only an editor discards a moment's answers", discards)
    proved require kept_discards

    only_adds = only_adds_answers(before, after)
    kept_only_adds = tx.keeps_rule("a moment keeps its answers, and gains one at a time", only_adds)
    proved require kept_only_adds

    // state/room.stet says how these two fit together with `books_within_limit`.
    has_room = keeps_room(before, after)
    kept_room = tx.keeps_rule("a pairing has room for each claim's answer", has_room)
    proved require kept_room

    within_limit = keeps_moment_limit(before, after)
    tx.guard_rule("a pairing has at most 100,000 moments", within_limit, message: too_many_moments)

    if not tx.skips_proof {
      // `vouched` judges an answer when it's given. This holds whatever becomes of its neighbors.
      proved require if before.has_confirmed_crossings() { after.has_confirmed_crossings() }

      // An answer needs a claim, so `first_time` follows from who's given one.
      proved require if before.has_answerable_claims() { after.has_answerable_claims() }
      proved require if before.has_answerable_claims() { first_time }

      proved require books_within_limit(before, after)
    }
  }
}

fn changes_pairings_as_editor(before: State, after: State, tx: Tx) -> Bool {
  after.pairings.all_changes(before.pairings, (_, _, _) => tx.role >= editor_role)
}

// The tolerance is all of a pairing that a route edits.
fn changes_tolerance_alone(before: State, after: State) -> Bool {
  after.pairings.all_changes(before.pairings, (_, was, now) => {
    was is none or now is none or keeps_marks_and_claims(before, after)
  })
}

fn keeps_marks_and_claims(before: State, after: State) -> Bool {
  after.marks.all_changes(before.marks, (_, _, _) => false)
    and after.claims.all_changes(before.claims, (_, _, _) => false)
}

fn changes_own_claims(before: State, after: State, tx: Tx) -> Bool {
  after.claims.all_changes(before.claims, (key, _, new_claim) => {
    // It went with its pairing.
    if new_claim is none and not after.pairings.has(key.0) { return true }

    takes_anothers = before.holder(key, tx.now) is some(holder) and holder != tx.user_id
    not takes_anothers and (new_claim is none or new_claim?.viewer == tx.user_id)
  })
}

fn answers_as_holder(before: State, after: State, tx: Tx) -> Bool {
  after.marks.all_changes(before.marks, (key, was, now) => {
    not adds_report(was, now) or before.holder(key, tx.now) == tx.user_id
  })
}

// Putting an accepted answer in doubt adds nothing to what viewers have said.
fn adds_report(was: Standing?, now: Standing?) -> Bool {
  match now {
    none | some(:asked) => false
    some(:disputed(reports)) => not (was is some(:accepted(report)) and reports == [report])
    some(:accepted(_) | :confirmed(_)) => true
  }
}

fn uses_vouched_answers(before: State, after: State, tx: Tx) -> Bool {
  after.marks.all_changes(before.marks, (key, was, now) => {
    before.is_vouched_for(key, was else :asked, now else :asked, tx.user_id)
  })
}

// Whether a mark may go from `was` to `now`. This restates the rule of the second viewer without
// ruling.stet, so that a slip there can't be saved.
fn State.is_vouched_for(self, key: MomentKey, was: Standing, now: Standing, viewer: Str) -> Bool {
  match now {
    :asked | :disputed(_) => true
    :accepted(report) =>
      was is :asked and report.answer is :found(_) and @is_in_order(key, report.answer)
    :confirmed(vote) => was is :disputed(reports)
      and @pairings.get(key.0) is some(pairing)
      and reports.any(report => {
        report.answer.agrees_with(vote.agreed, pairing.tolerance) and report.viewer != viewer
      })
  }
}

fn answers_in_own_name(before: State, after: State, tx: Tx) -> Bool {
  after.marks.all_changes(before.marks, (_, was, now) => {
    names_viewers(was else :asked, now else :asked, tx.user_id)
  })
}

// Whether the answers that wait for a second viewer say who really gave them. If one didn't, its
// viewer could be their own second.
fn names_viewers(was: Standing, now: Standing, viewer: Str) -> Bool {
  match (was, now) {
    (_, :asked | :confirmed(_)) => true
    (_, :accepted(report)) => report.viewer == viewer
    (:asked, :disputed(reports)) => reports.all(report => report.viewer == viewer)
    (:accepted(report), :disputed(reports)) => reports == [report]
    (:disputed(earlier), :disputed(reports)) => reports.last() is some(report)
      and report.viewer == viewer
      and reports[..reports.size - 1] == earlier
    (:confirmed(_), :disputed(_)) => false  // A vote doesn't record who gave its answers.
  }
}

fn answers_for_first_time(before: State, after: State, tx: Tx) -> Bool {
  after.marks.all_changes(before.marks, (_, was, now) => {
    not (adds_report(was, now) and was is some(standing) and standing.has_heard(tx.user_id))
  })
}

// Whether each claim, even an expired one, is on a moment that its viewer may still answer.
spec fn State.has_answerable_claims(self) -> Bool {
  every key: MomentKey {
    if @claims.row(key) is some(held) { @standing(key).is_open_to(held.viewer) }
  }
}

pub proof fn starts_with_answerable_claims() { claim State {}.has_answerable_claims() }

fn discards_as_editor(before: State, after: State, tx: Tx) -> Bool {
  after.marks.all_changes(before.marks, (_, _, now) => {
    tx.role >= editor_role or (now is some(standing) and standing is not :asked)
  })
}

fn only_adds_answers(before: State, after: State) -> Bool {
  after.marks.all_changes(before.marks, (_, was, now) => {
    now is none | some(:asked) or keeps_answers(was else :asked, now else :asked)
  })
}

// Whether `now` lists all that `was` did, in the same order, and then just the new answer, if any.
fn keeps_answers(was: Standing, now: Standing) -> Bool {
  (kept, listed) = (was.answers(), now.answers())
  added = if adds_report(was, now) { 1 } else { 0 }
  listed.size == kept.size + added and listed[..kept.size] == kept
}
