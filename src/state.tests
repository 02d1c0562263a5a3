// These tests break each rule in `State.rules` on purpose. The routes never do, so nothing else
// would notice if a rule were weakened or removed.
import ./examples { voted }
import ./mark { Vote }

fn is_allowed(before: State, user_id: Str, role: Int, make_edit: fn(edit State)) -> Bool {
  var after = copy before, tx = saved_state.fake_tx(user_id, Moment.epoch(), role)
  make_edit(edit after)
  saved_state.run_rules(before, after, edit tx)
  tx.broken_rule is none
}

const minute = Version { episodes: [60] }
const pairing = Pairing { title: "Ezel", original: minute, export: minute }

test "only an editor changes a pairing" {
  expect is_allowed(State {}, "eda", editor_role, state => state.pairings.put("p", pairing))
  expect not is_allowed(State {}, "ann", viewer_role, state => state.pairings.put("p", pairing))
}

fn claim_by(viewer: Str) -> Claim { Claim { viewer, expires: Moment.epoch() + 1m } }

test "nobody makes or takes over another viewer's claim" {
  var before = State {}
  before.add_pairing("p", pairing)
  before.claims.put(("p", 5), claim_by("ann"))
  expect is_allowed(before, "bo", viewer_role, state => state.claims.put(("p", 6), claim_by("bo")))
  expect not is_allowed(
    before,
    "bo",
    viewer_role,
    state => state.claims.put(("p", 5), claim_by("bo")),
  )
  expect not is_allowed(
    before,
    "bo",
    viewer_role,
    state => state.claims.put(("p", 6), claim_by("cem")),
  )
  expect not is_allowed(before, "bo", viewer_role, state => state.claims.remove(("p", 5)))
}

test "changing the tolerance changes no answer or claim" {
  var before = State {}
  before.add_pairing("p", pairing)
  before.marks.put(("p", 0), held_answer)
  before.claims.put(("p", 5), claim_by("eda"))
  expect is_allowed(before, "eda", editor_role, state => state.set_tolerance("p", 2))
  expect not is_allowed(before, "ann", viewer_role, state => state.set_tolerance("p", 2))

  // An editor could do either of these by itself.
  reopens = each(true, false)
  expect not is_allowed(before, "eda", editor_role, state => {
    state.set_tolerance("p", 2)
    if reopens { state.reopen("p", 0) } else { state.claims.remove(("p", 5)) }
  })
}

fn accepted(viewer: Str, second: Second) -> Standing {
  :accepted(Report { viewer, answer: :found(second) })
}

// Whether `viewer` may give second 5 this standing, while `holder` holds it. Its neighbors are at
// seconds 10 and 20 of the export, and beyond them is an answer that's out of order.
fn may_mark(
  holder: Str,
  viewer: Str,
  was: Standing,
  now: Standing,
  role: Int = viewer_role,
  tolerance: Tolerance = 0,
) -> Bool {
  var before = State {}
  before.pairings.put("p", Pairing { ..pairing, tolerance })
  before.marks.put(("p", 0), voted([99], 99))
  before.marks.put(("p", 1), voted([10], 10))
  before.marks.put(("p", 5), was)
  before.marks.put(("p", 7), :asked)
  before.marks.put(("p", 9), accepted("ann", 20))
  before.claims.put(("p", 5), claim_by(holder))
  is_allowed(before, viewer, role, state => state.marks.put(("p", 5), now))
}

fn held_by(answers: [(Text, Second)]) -> Standing {
  :disputed(answers.map(((viewer, second)) => Report { viewer, answer: :found(second) }))
}

const held_answer = held_by([("ann", 3)])

test "only its holder answers a moment" {
  now = each(accepted("bo", 15), held_by([("bo", 3)]))
  expect may_mark("bo", "bo", :asked, now)
  expect not may_mark("ann", "bo", :asked, now)
}

test "an answer that breaks the order needs a second viewer" {
  expect not may_mark("bo", "bo", :asked, accepted("bo", each(3, 10, 20, 30)))
  expect not may_mark("bo", "bo", :asked, voted([], 3))
  expect not may_mark("bo", "bo", held_answer, accepted("bo", 15))
  expect not may_mark("bo", "bo", held_answer, voted([3], 4))
  expect not may_mark("ann", "ann", held_answer, voted([3], 3))
  expect may_mark("bo", "bo", held_answer, voted([3], 3))
}

test "a second viewer's time has to be within the tolerance, and the order gets no allowance" {
  expect may_mark("bo", "bo", held_answer, voted([3], each(1, 5)), tolerance: 2)
  expect not may_mark("bo", "bo", held_answer, voted([3], each(0, 6)), tolerance: 2)
  expect not may_mark("bo", "bo", :asked, accepted("bo", each(10, 20)), tolerance: 2)
}

test "a missing answer needs a second viewer" {
  role = each(viewer_role, editor_role)
  gone = Report { viewer: "bo", answer: :missing }
  agreed = Standing.confirmed(Vote { earlier: [:missing], agreed: :missing })
  expect not may_mark("bo", "bo", :asked, :accepted(gone), role)
  expect may_mark("bo", "bo", :asked, :disputed([gone]), role)
  expect not may_mark("bo", "bo", :disputed([gone]), agreed, role)
  expect may_mark("ann", "ann", :disputed([gone]), agreed, role)
}

test "an answer is saved in its own viewer's name" {
  expect not may_mark("bo", "bo", :asked, each(accepted("ann", 15), held_answer))
  expect may_mark("bo", "bo", held_answer, held_by([("ann", 3), ("bo", 4)]))
  expect not may_mark("bo", "bo", held_answer, held_by([("ann", 3), ("cem", 4)]))
  expect not may_mark("bo", "bo", held_answer, held_by([("cem", 3), ("bo", 4)]))
  expect may_mark("bo", "bo", accepted("ann", 3), held_answer)
  expect not may_mark("bo", "bo", voted([], 3), held_by([("ann", 3), ("bo", 4)]))
}

test "nobody answers a held moment twice" {
  expect not may_mark("ann", "ann", held_answer, held_by([("ann", 3), ("ann", 4)]))

  split = held_by([("ann", 3), ("bo", 4)])
  expect not may_mark("ann", "ann", split, voted([3, 4], 4))
  expect may_mark("cem", "cem", split, voted([3, 4], 4))
}

test "only an editor discards an answer" {
  expect not may_mark("bo", "bo", held_answer, :asked)
  expect may_mark("bo", "eda", held_answer, :asked, editor_role)

  var before = State {}
  before.marks.put(("p", 5), held_answer)
  expect not is_allowed(before, "bo", viewer_role, state => state.marks.remove(("p", 5)))
}

// Bo says 6, and each other answer has a viewer of its own.
fn held(seconds: [Second]) -> Standing {
  held_by(seconds.map(second => (if second == 6 { "bo" } else { "viewer {second}" }, second)))
}

test "whoever answers, a moment keeps its answers in order, and gains just one" {
  role = each(viewer_role, editor_role)
  expect may_mark("bo", "bo", held([3, 4]), held([3, 4, 6]), role)
  expect may_mark("bo", "bo", held([3, 4]), voted([3, 4], 4), role)

  wrong = each(
    held([]),
    held([3]),
    held([4, 6]),
    held([3, 2, 6]),
    held([4, 3, 6]),
    held([3, 4, 6, 6]),
    voted([], 4),
    voted([3], 4),
    voted([4, 4], 4),
    voted([3, 4, 4], 4),
  )
  expect not may_mark("bo", "bo", held([3, 4]), wrong, role)
}

test "a pairing has at most 100,000 moments" {
  var before = State {}
  for at in 1..100_000 { before.marks.put(("p", at), :asked) }
  expect is_allowed(before, "eda", editor_role, state => state.marks.put(("p", 0), :asked))
  before.marks.put(("p", 100_000), :asked)
  expect not is_allowed(before, "eda", editor_role, state => state.marks.put(("p", 0), :asked))
  expect is_allowed(before, "eda", editor_role, state => state.marks.put(("q", 0), :asked))

  // An older build may have given a claim that there's no room for.
  before.claims.put(("p", 0), claim_by("bo"))
  expect not is_allowed(before, "bo", viewer_role, state => state.marks.put(("p", 0), held_by([
    ("bo", 3),
  ])))
}

test "a pairing has room for each claim's answer" {
  var before = State {}
  before.pairings.put("p", pairing)
  for at in 1..100_000 { before.marks.put(("p", at), :asked) }
  new = ("p", Second(0))
  other = ("p", Second(100_000))
  expect is_allowed(before, "bo", viewer_role, state => state.claims.put(new, claim_by("bo")))

  before.claims.put(new, claim_by("ann"))
  expect not is_allowed(before, "bo", viewer_role, state => state.claims.put(other, claim_by("bo")))
  expect not is_allowed(before, "eda", editor_role, state => state.marks.put(other, :asked))
  expect is_allowed(before, "eda", editor_role, state => state.marks.put(new, :asked))
  for key in [("p", Second(5)), ("q", Second(0))] {
    expect is_allowed(before, "bo", viewer_role, state => state.claims.put(key, claim_by("bo")))
  }
}

test "a removed pairing's marks and claims go with it, and no other's do" {
  var state = State {}
  for id in ["p", "p2"] {
    state.add_pairing(id, pairing)
    state.claims.put((id, 0), claim_by("ann"))
  }

  state.remove_pairing("p")
  expect state.marks.size() == 2 and state.marks.count_under("p2") == 2
  expect state.claims.size() == 1 and state.claims.has(("p2", 0))
}
