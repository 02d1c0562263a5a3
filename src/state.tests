// These tests break each rule in `State.rules` on purpose. The routes never do, so nothing else
// would notice if a rule were weakened or removed.

fn is_allowed(before: State, user_id: Str, role: Int, make_edit: fn(edit State)) -> Bool {
  var after = copy before, tx = saved_state.fake_tx(user_id, Moment.epoch(), role)
  make_edit(edit after)
  saved_state.run_rules(before, after, edit tx)
  tx.broken_rule is none
}

test "only an editor changes a pairing" {
  version = Version { episodes: [60] }
  pairing = Pairing { title: "Ezel", original: version, export: version }
  expect is_allowed(State {}, "eda", editor_role, state => state.pairings.put("p", pairing))
  expect not is_allowed(State {}, "ann", viewer_role, state => state.pairings.put("p", pairing))
}

fn claim_by(viewer: Str) -> Claim { Claim { viewer, expires: Moment.epoch() + 1m } }

test "nobody makes or takes over another viewer's claim" {
  var before = State {}
  before.claims.put(("p", 5), claim_by("ann"))
  expect is_allowed(before, "bo", viewer_role, state => state.claims.put(("p", 6), claim_by("bo")))
  expect not is_allowed(
    before,
    "bo",
    viewer_role,
    state => state.claims.put(("p", 5), claim_by("bo")),
  )
  expect not is_allowed(
    before,
    "bo",
    viewer_role,
    state => state.claims.put(("p", 6), claim_by("cem")),
  )
  expect not is_allowed(before, "bo", viewer_role, state => state.claims.remove(("p", 5)))
}
