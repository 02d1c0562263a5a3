// The stored data, and the rules that it follows. Rows are kept in memory, and each change is
// synced to a log on disk before its response is sent.
import error
import server/saved_state { Tx }
import server/store
import ./mark { Mark, Standing }
import ./survey { Survey, samples }
import ./version { Second, Version }

// Anyone who signs up is a viewer. A higher role includes the lower ones.
pub const viewer_role = 0
pub const editor_role = 1
pub const admin_role = 2

pub type Title = Text where 1 <= it.char_count() <= 200

// The two versions of a series, or of one season, that are to be matched.
pub data Pairing { title: Title, original: Version, export: Version }

// A pairing's id, and a second of its original.
pub type MomentKey = (Text, Second)

pub type State {
  pub pairings: store.Table<Text, Pairing> = store.Table(),
  pub marks: store.Table<MomentKey, Standing> = store.Table(),
}

pub State is store.Tables

pub const database = saved_state.Database<State>.new()

pub fn State.pairing(self, id: Str) -> Pairing { error.found(@pairings.get(id)) }

pub fn State.add_pairing(edit self, id: Str, pairing: Pairing) {
  @pairings.insert(id, pairing)
  for at in samples(pairing.original) { @marks.insert((id, at), :asked) }
}

// The questions and the map aren't stored. Each request works them out from this.
pub fn State.survey(self, id: Str) -> Survey {
  export_length = @pairing(id).export.length()
  marks = @marks.all().under(id).map(row => Mark { at: row.key().1, standing: row.value() })
  Survey { marks, export_length }
}

pub State is saved_state.Stored {
  keeps_members = true

  // This runs after every change, whichever route made it. If a rule is broken, nothing is saved.
  fn rules(before: State, after: State, edit tx: Tx) {
    State { pairings, marks: _ } = after  // A new table won't compile until it's listed here.
    is_editor = tx.role >= editor_role

    by_editor = pairings.all_changes(before.pairings, (_, _, _) => is_editor)
    tx.guard_rule("only an editor changes a pairing", by_editor)
  }
}
