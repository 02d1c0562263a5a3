// The stored data, and the rules that it follows. Rows are kept in memory, and each change is
// synced to a log on disk before its response is sent.
import error
import server/saved_state { Tx }
import server/store
import ./mark { Answer, Mark, Report, Standing }
import ./ruling
import ./survey { Survey, samples }
import ./version { Second, Version }

// Anyone who signs up is a viewer. A higher role includes the lower ones.
pub const viewer_role = 0
pub const editor_role = 1
pub const admin_role = 2

// A long season takes about 20,000.
const max_marks = 100_000

pub type Title = Text where 1 <= it.char_count() <= 200

// The two versions of a series, or of one season, that are to be matched.
pub data Pairing { title: Title, original: Version, export: Version }

// A pairing's id, and a second of its original.
pub type MomentKey = (Text, Second)

// An expired claim stays until its moment is claimed again, or its viewer claims another.
pub data Claim { viewer: Text, expires: Moment }

pub fn Claim.is_live(self, now: Moment) -> Bool { now < @expires }

// A viewer has at most one claim in each pairing.
pub data ClaimIndexes { viewer: store.Index<(Text, Text)> }

pub ClaimIndexes is store.Indexes<MomentKey, Claim> {
  fn add_keys(edit self, key: MomentKey, held: Claim) { @viewer.add_unique((held.viewer, key.0)) }
}

pub type State {
  pub pairings: store.Table<Text, Pairing> = store.Table(),
  pub marks: store.Table<MomentKey, Standing> = store.Table(),
  pub claims: store.Table<MomentKey, Claim, store.InMemory, ClaimIndexes> = store.Table(),
}

pub State is store.Tables

pub const database = saved_state.Database<State>.new()

pub fn State.pairing(self, id: Str) -> Pairing { error.found(@pairings.get(id)) }

pub fn State.add_pairing(edit self, id: Str, pairing: Pairing) {
  @pairings.insert(id, pairing)
  for at in samples(pairing.original) { @marks.insert((id, at), :asked) }
}

pub fn State.remove_pairing(edit self, id: Str) {
  @pairings.remove(id)
  _ = @marks.remove_range(:under(id))
  _ = @claims.remove_range(:under(id))
}

// The questions and the map aren't stored. Each request works them out from this.
pub fn State.survey(self, id: Str) -> Survey {
  export_length = @pairing(id).export.length()
  marks = @marks.all().under(id).map(row => Mark { at: row.key().1, standing: row.value() })
  Survey(marks, export_length)
}

pub fn State.record(edit self, id: Str, at: Second, report: Report) -> Standing {
  ruled = ruling.on(@survey(id), at, report)
  @marks.put((id, at), ruled.standing)
  for mark in ruled.doubted { @marks.put((id, mark.at), mark.standing) }
  ruled.standing
}

pub fn State.holder(self, key: MomentKey, now: Moment) -> Text? {
  held = try @claims.get(key)
  if held.is_live(now) { held.viewer } else { none }
}

// Ends the viewer's claim in this pairing, and returns the moment that it was for.
pub fn State.release(edit self, id: Str, viewer: Str) -> Second? {
  (key, _) = try @claims.find(it => it.viewer, (viewer, id))
  @claims.remove(key)
  key.1
}

// A removed member's answers stay, since the maps rest on them.
pub fn State.remove_member(edit self, edit _tx: Tx, member_id: Str) {
  _ = @claims.remove_range_by(it => it.viewer, :under(member_id))
}

// Whether a mark may go from `was` to `now`. This restates the rule of the second viewer without
// ruling.stet, so that a slip there can't be saved.
fn State.is_vouched_for(self, key: MomentKey, was: Standing, now: Standing, viewer: Str) -> Bool {
  match now {
    :asked | :disputed(_) => true
    :accepted(report) => was is :asked and @is_in_order(key, report.answer)
    :confirmed(vote) => was is :disputed(reports)
      and reports.any(report => report.answer == vote.agreed and report.viewer != viewer)
  }
}

fn State.is_in_order(self, key: MomentKey, answer: Answer) -> Bool {
  :found(second) = answer else return true
  for row in @marks.all().under(key.0).before(key).reversed() {
    earlier = row.value().found() else continue
    if earlier >= second { return false }
    break
  }

  for row in @marks.all().under(key.0).after(key) {
    if row.value().found() is some(later) { return second < later }
  }

  true
}

// Putting an accepted answer in doubt adds nothing to what viewers have said.
fn adds_report(was: Standing?, now: Standing?) -> Bool {
  match now {
    none | some(:asked) => false
    some(:disputed(reports)) => not (was is some(:accepted(report)) and reports == [report])
    some(:accepted(_) | :confirmed(_)) => true
  }
}

// Whether `now` lists all that `was` did, in the same order, and then just the new answer, if any.
fn keeps_answers(was: Standing, now: Standing) -> Bool {
  (kept, listed) = (was.answers(), now.answers())
  added = if adds_report(was, now) { 1 } else { 0 }
  listed.size == kept.size + added and listed[..kept.size] == kept
}

pub State is saved_state.Stored {
  keeps_members = true

  // This runs after every change, whichever route made it. If a rule is broken, nothing is saved.
  fn rules(before: State, after: State, edit tx: Tx) {
    // A new table won't compile until it's listed here.
    State { pairings, marks, claims } = after
    is_editor = tx.role >= editor_role

    by_editor = pairings.all_changes(before.pairings, (_, _, _) => is_editor)
    tx.guard_rule("only an editor changes a pairing", by_editor)

    own_claims = claims.all_changes(before.claims, (key, _, new_claim) => {
      if new_claim is none and not pairings.has(key.0) { return true }  // It went with its pairing.

      takes_anothers = before.holder(key, tx.now) is some(holder) and holder != tx.user_id
      not takes_anothers and (new_claim is none or new_claim?.viewer == tx.user_id)
    })

    tx.guard_rule("nobody makes or takes over another viewer's claim", own_claims)

    by_holder = marks.all_changes(before.marks, (key, was, now) => {
      not adds_report(was, now) or before.holder(key, tx.now) == tx.user_id
    })

    tx.guard_rule("only its holder answers a moment", by_holder)

    vouched_for = marks.all_changes(before.marks, (key, was, now) => {
      before.is_vouched_for(key, was else :asked, now else :asked, tx.user_id)
    })

    tx.guard_rule("an answer that breaks the order needs a second viewer", vouched_for)

    discarded_by_editor = marks.all_changes(before.marks, (_, _, now) => {
      is_editor or (now is some(standing) and standing is not :asked)
    })

    tx.guard_rule("only an editor discards a moment's answers", discarded_by_editor)

    answers_kept = marks.all_changes(before.marks, (_, was, now) => {
      now is none | some(:asked) or keeps_answers(was else :asked, now else :asked)
    })

    tx.guard_rule("a moment keeps its answers, and gains one at a time", answers_kept)

    within_limit = marks.all_changes(before.marks, ((id, _), was, _) => {
      was is not none or marks.count_under(id) <= max_marks
    })

    tx.guard_rule(
      "a pairing has at most 100,000 moments",
      within_limit,
      message: "This pairing has too many moments.",
    )
  }
}
