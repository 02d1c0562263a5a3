// The stored data, and the changes that routes make to it. Rows are kept in memory, and each change
// is synced to a log on disk before its response is sent.
part state/neighbors, state/room, state/rules, proofs/crossings, proofs/room

import error
import server/saved_state { Tx }
import server/store
import ./mark { Answer, Mark, Report, Standing, Tolerance }
import ./ruling
import ./survey { Survey, samples }
import ./version { max_length, Second, Version }

// Anyone who signs up is a viewer. A higher role includes the lower ones.
pub const viewer_role = 0
pub const editor_role = 1
pub const admin_role = 2

pub type Title = Text where 1 <= it.char_count() <= 200

// The two versions of a series, or of one season, that are to be matched.
pub data Pairing { title: Title, original: Version, export: Version, tolerance: Tolerance = 0 }

// A pairing's id, and a second of its original.
pub type MomentKey = (Text, Second)

// An expired claim stays until someone claims its moment, `make_room` needs its room, or its viewer
// claims another, gives it up or leaves. Any claim goes with its pairing.
pub data Claim { viewer: Text, expires: Moment }

pub fn Claim.is_live(self, now: Moment) -> Bool { now < @expires }

// A viewer has at most one claim in each pairing.
pub data ClaimIndexes { viewer: store.Index<(Text, Text)> }

pub ClaimIndexes is store.Indexes<MomentKey, Claim> {
  fn add_keys(edit self, key: MomentKey, held: Claim) { @viewer.add_unique((held.viewer, key.0)) }
}

pub type State {
  pub pairings: store.Table<Text, Pairing> = store.Table(),
  pub marks: store.Table<MomentKey, Standing> = store.Table(),
  pub claims: store.Table<MomentKey, Claim, store.InMemory, ClaimIndexes> = store.Table(),
}

pub State is store.Tables

pub const database = saved_state.Database<State>.new()

pub fn State.pairing(self, id: Str) -> Pairing { error.found(@pairings.get(id)) }

pub fn State.add_pairing(edit self, id: Str, pairing: Pairing) {
  require @booked(id) == 0  // The id is a new one.
  claim @booked_count(id) <= max_marks
  claim every key: MomentKey { key.0 == id or @marks.row(key) == (old self).marks.row(key) }

  @pairings.insert(id, pairing)
  for i, at in samples(pairing.original) {
    invariant @marks.count_in(:under(id)) == i

    @marks.insert((id, at), :asked)
  }

  proof reserves_no_more(old self, self, id, [])
}

pub fn State.set_tolerance(edit self, id: Str, tolerance: Tolerance) {
  claim succeeds == ((old self).pairings.row(id) is not none)
  claim identical(self, State { ..old self, pairings: @pairings })
  claim @pairings.differs_only_at((old self).pairings, id)
  claim if (old self).pairings.row(id) is some(was) {
    @pairings.row(id) == Pairing { ..was, tolerance }
  }

  @pairings.put(id, Pairing { ..@pairing(id), tolerance })
}

pub fn State.remove_pairing(edit self, id: Str) {
  @pairings.remove(id)
  _ = @marks.remove_range(:under(id))
  _ = @claims.remove_range(:under(id))
}

// The questions and the map aren't stored. Each request works them out from this.
pub fn State.survey(self, id: Str) -> Survey {
  claim succeeds == (@pairings.row(id) is not none)
  claim if succeeds {
    @pairings.row(id) is some(pairing)
      and result.export_length == pairing.export.episodes.sum()
      and pairing.export.has_breaks(result.export_breaks)
      and result.tolerance == pairing.tolerance
  }

  claim if succeeds {
    every mark in result.marks { @marks.row((id, mark.at)) == mark.standing }
  }

  claim if succeeds {
    every at: Second {
      if @marks.row((id, at)) is not none {
        any mark in result.marks { mark.at == at }
      }
    }
  }

  pairing = @pairing(id)
  var marks = List<Mark>()
  for row in @marks.all().under(id) {
    invariant every at: Second {
      if @marks.row((id, at)) is not none and _rest.rows_left().get((id, at)) is none {
        any mark in marks { mark.at == at }
      }
    }

    marks.push(Mark { at: row.key().1, standing: row.value() })
  }

  Survey(marks, pairing.export, pairing.tolerance)
}

// What's saved of a moment. One that has no row counts as unanswered.
pub spec fn State.standing(self, key: MomentKey) -> Standing { @marks.row(key) else :asked }

spec fn is_held_again(was: Standing?, now: Standing?) -> Bool {
  was is some(:accepted(report)) and now is some(:disputed(reports)) and reports == [report]
}

pub fn State.record(edit self, id: Str, at: Second, report: Report) -> Standing {
  spec was = old @standing((id, at))
  claim succeeds == (@pairings.row(id) is not none)
  claim identical(self, State { ..old self, marks: @marks })
  claim if succeeds {
    @marks.row((id, at)) == result and was is :asked | :disputed(_)
  }

  claim if succeeds {
    @pairings.row(id) is some(pairing) and result.extends(was, report, pairing.tolerance)
  }

  // A first answer is used just when it's a time that keeps the order of the saved neighbors.
  claim if succeeds {
    (result is :accepted(_))
      == (was is :asked
        and report.answer is :found(_)
        and (old self).keeps_order(id, at, report.answer))
  }

  // All of the ruling is saved.
  claim if succeeds {
    due = ruling.on((old self).survey(id), at, report)
    result == due.standing
      and every mark in due.doubted { @marks.row((id, mark.at)) == mark.standing }
  }

  // Any other moment is at most held for a second viewer.
  claim every key: MomentKey {
    key == (id, at)
      or @marks.row(key) == (old self).marks.row(key)
      or (key.0 == id and is_held_again((old self).marks.row(key), @marks.row(key)))
  }

  claim if (old self).has_confirmed_crossings() { @has_confirmed_crossings() }

  survey = @survey(id)
  ruled = ruling.on(survey, at, report)
  prove every from: Int {
    every to: Int {
      ruling.is_clear(survey.marks, from, to) == @is_clear(id, from, to)
    }
  }

  @marks.put((id, at), ruled.standing)
  for mark in ruled.doubted { @marks.put((id, mark.at), mark.standing) }

  prove if (old self).has_confirmed_crossings() { @has_confirmed_crossings() } by {
    ruling_keeps_crossings(old self, self, id, at, survey)
  }

  ruled.standing
}

pub fn State.holder(self, key: MomentKey, now: Moment) -> Text? {
  claim result
    == if @claims.row(key) is some(held) and now < held.expires { some(held.viewer) } else { none }

  held = try @claims.get(key)
  if held.is_live(now) { held.viewer } else { none }
}

// The moment of the viewer's claim in this pairing, even if it has expired.
pub fn State.claimed_by(self, id: Str, viewer: Str) -> Second? {
  (key, _) = try @claims.find(it => it.viewer, (viewer, id))
  key.1
}

// Ends the viewer's claim in this pairing, and returns the moment that it was for.
pub fn State.release(edit self, id: Str, viewer: Str) -> Second? {
  at = try @claimed_by(id, viewer)
  @claims.remove((id, at))
  at
}

pub fn State.hold(edit self, id: Str, at: Second, held: Claim) {
  claim @booked_count(id) <= (old self).booked_count(id) + 1
  claim @claims.differs_only_at((old self).claims, (id, at)) and @claims.row((id, at)) == held

  @claims.put((id, at), held)
  proof reserves_no_more(old self, self, id, except: [at])
}

// Puts a moment in the queue, and discards the answers that it had.
pub fn State.reopen(edit self, id: Str, at: Second) {
  claim @booked_count(id) <= (old self).booked_count(id) + 1

  @marks.put((id, at), :asked)
  proof reserves_no_more(old self, self, id, except: [])
}

// A removed member's answers stay, since the maps rest on them.
pub fn State.remove_member(edit self, edit tx: Tx, member_id: Str) {
  require member_id == tx.user_id  // server/members makes this change in their name.

  for key in @claims.all_by(it => it.viewer).under(member_id).keys() { @claims.remove(key) }
}
