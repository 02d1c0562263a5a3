// These tests run the real server on a simulated network, disk and clock.
import tasks
import server/access_test { Customer }
import server/request_search
import server/rules
import server/scenarios { move_clock, TestClient }
import server/store
import ./examples { found }
import ./mark { Mark, Standing }
import ./state { Claim, ClaimIndexes, MomentKey }
import ./version { EpisodeLength, Second, Version }
import ./scenes/requests {
  add_moments, answer, claim_next, convert, create_pairing, find_all, leave, log_in, look_in,
  position, queue_of, send_answer, set_tolerance, sign_up, to_export, to_original,
}
import ./scenes/setups { start_dispute }

const admin_settings: List<Text> = ["ADMIN_NAME=admin", "ADMIN_PASSWORD=admin password"]

pub fn with_server(scenario: fn()) { scenarios.run(main, settings: admin_settings, scenario) }

// A pairing as it was saved before it had a tolerance.
data OldPairing { title: Text, original: Version, export: Version }

// The same tables with no rules, to save what today's routes can't, or would take too long to.
type Unruled {
  pairings: store.Table<Text, OldPairing> = store.Table(),
  marks: store.Table<MomentKey, Standing> = store.Table(),
  claims: store.Table<MomentKey, Claim, store.InMemory, ClaimIndexes> = store.Table(),
}

Unruled is store.Tables

Unruled is saved_state.Stored {
  keeps_members = true
  fn rules(_before: Unruled, _after: Unruled, edit _tx: saved_state.Tx) {}
}

// It has as few episodes as it can.
pub fn version_of(length: Int) -> Version {
  Version {
    episodes: List.filled_by(
      length.ceil_div(21_600),
      i => EpisodeLength(min(length - i * 21_600, 21_600)),
    ),
  }
}

pub const saved_pairing = "/pairings/saved"

// Runs the scene on a server that starts with that pairing, which has these marks. Its original
// ends at the last one, and the admin has a claim on any second that's `claimed`.
pub fn with_saved_pairing(marks: [Mark], export: Version, claimed: Second? = none, scene: fn()) {
  scenarios.run(() => {
    save_pairing(marks, export, claimed) catch _ { return 1 }
    main()
  }, settings: admin_settings, scene)
}

fn save_pairing(marks: [Mark], export: Version, claimed: Second?) {
  unruled = saved_state.Database<Unruled>.new()
  with saved_state.Store = unruled.open() {
    members.add_admin_from_env("ADMIN_NAME", "ADMIN_PASSWORD", unruled, role: admin_role)
    unruled.change(rules.no_caller(), (tables, tx) => {
      original = version_of(marks[marks.size - 1].at + 1)
      tables.pairings.put("saved", OldPairing { title: "Ezel", original, export })
      for mark in marks { tables.marks.put(("saved", mark.at), mark.standing) }
      if claimed is some(at) and tx.members.by_name("admin") is some(admin) {
        tables.claims.put(("saved", at), Claim { viewer: admin.id, expires: tx.now + 30m })
      }
    })

    unruled.close()
  }
}

test "a second viewer looks between the neighbors, or anywhere if those are out of order"
    with scenarios {
  with_server(() => {
    bo = sign_up("bo")
    pairing = start_dispute(log_in("admin"), sign_up("ann"))
    expect queue_of(bo, pairing) == [(600, "second_opinion")]
    expect look_in(bo.get("{pairing}/questions")) == "1:401 to 1:999"
    expect answer(bo, pairing, 600, position(1, 50)) == "confirmed"
    expect queue_of(bo, pairing) == [(300, "second_opinion")]
    expect look_in(bo.get("{pairing}/questions")) == "1:0 to 1:999"
  })
}

// Runs the scene with a saved pairing that has room for this many more moments, and two cuts in its
// queue, at seconds 150 and 450.
fn with_room_for(room: Int, claimed: Second? = none, scene: fn()) {
  rest = List.filled_by(100_000 - room - 2, i => found(600 + i, 580 + i))
  marks = [found(0, 0), found(300, 290)] + rest
  with_saved_pairing(marks, version_of(580 + rest.size), claimed, scene)
}

test "a full pairing hands out no question that needs a new moment" with scenarios {
  with_room_for(0, () => {
    (admin, bo) = (log_in("admin"), sign_up("bo"))
    expect bo.post("{saved_pairing}/claim", "").status() == 204
    expect bo.put("{saved_pairing}/claim", position(1, 150)).status() == 409
    expect queue_of(bo, saved_pairing) == [(150, "cut"), (450, "cut")]

    // The moments that it has can still be reopened, claimed and answered.
    add_moments(admin, saved_pairing, [600])
    expect claim_next(bo, saved_pairing) == position(1, 600)
    expect answer(bo, saved_pairing, 600, position(1, 580)) == "accepted"
  })
}

test "a live claim keeps the last moment's room for its answer" with scenarios {
  with_room_for(1, () => {
    (admin, bo, cem) = (log_in("admin"), sign_up("bo"), sign_up("cem"))
    moment = position(1, 150)
    expect claim_next(bo, saved_pairing) == moment
    expect cem.post("{saved_pairing}/claim", "").status() == 204
    expect cem.put("{saved_pairing}/claim", position(1, 450)).status() == 409
    expect admin.post("{saved_pairing}/questions", position(1, 7)).status() == 409

    expect claim_next(bo, saved_pairing) == moment
    expect bo.put("{saved_pairing}/claim", moment).status() == 200
    expect send_answer(bo, saved_pairing, moment, position(1, 150)).status() == 201
  })
}

test "viewers and an editor who go for the last room at the same time don't all get it"
    with scenarios {
  with_room_for(1, () => {
    (admin, bo, cem) = (log_in("admin"), sign_up("bo"), sign_up("cem"))
    statuses = tasks.map_index(3, i => match i {
      0 => bo.put("{saved_pairing}/claim", position(1, 150)).status()
      1 => cem.put("{saved_pairing}/claim", position(1, 450)).status()
      else => admin.post("{saved_pairing}/questions", position(1, 7)).status()
    })

    expect [[200, 409, 409], [409, 200, 409], [409, 409, 204]].any(it => it == statuses)
  })
}

test "a claim's room goes with it when it's moved, given up or added by an editor" with scenarios {
  with_room_for(1, () => {
    (admin, bo, cem) = (log_in("admin"), sign_up("bo"), sign_up("cem"))
    expect claim_next(bo, saved_pairing) == position(1, 150)
    expect bo.put("{saved_pairing}/claim", position(1, 450)).status() == 200
    expect bo.delete("{saved_pairing}/claim").status() == 204

    moment = claim_next(cem, saved_pairing)
    expect moment == position(1, 150)
    add_moments(admin, saved_pairing, [150])
    expect send_answer(cem, saved_pairing, moment, none).status() == 201
  })
}

test "an expired claim loses its room for good, even if the clock is set back" with scenarios {
  with_room_for(1, () => {
    (admin, bo, cem) = (log_in("admin"), sign_up("bo"), sign_up("cem"))
    moment = claim_next(bo, saved_pairing)
    move_clock(31m)
    other = position(1, 450)
    if each(true, false) { add_moments(admin, saved_pairing, [450]) }
    expect cem.put("{saved_pairing}/claim", other).status() == 200

    move_clock(-31m)
    expect send_answer(bo, saved_pairing, moment, none).text_at("error") == "not_claimed"
    expect bo.post("{saved_pairing}/claim", "").status() == 204
    expect send_answer(cem, saved_pairing, other, none).status() == 201
  })
}

test "a claim that an older build gave with no room for its answer isn't renewed" with scenarios {
  with_room_for(0, claimed: 150, () => {
    (admin, moment) = (log_in("admin"), position(1, 150))
    expect send_answer(admin, saved_pairing, moment, none).contains("too many moments")
    expect admin.put("{saved_pairing}/claim", moment).status() == 409
    expect admin.post("{saved_pairing}/claim", "").status() == 204
  })
}

// A pairing with a tolerance of 1. Ann finds seconds 300 and 310 in order, at 400 and 401, and both
// are aligned to 401.
fn overlap_two_runs(admin: TestClient, ann: TestClient) -> Text {
  pairing = create_pairing(admin, original: [601], export: [1000], tolerance: 1)
  add_moments(admin, pairing, [200, 310])
  find_all(ann, pairing, [(0, 101), (200, 301), (300, 400), (310, 401), (600, 691)])
  pairing
}

test "a second where two runs overlap is uncertain in both versions" with scenarios {
  with_server(() => {
    (admin, ann) = (log_in("admin"), sign_up("ann"))
    pairing = overlap_two_runs(admin, ann)
    expect to_export(admin, pairing, 1, 299).json_at("maps_to") == position(1, 400)
    expect to_export(admin, pairing, 1, 311).json_at("maps_to") == position(1, 402)
    for second in [300, 310] {
      expect to_export(admin, pairing, 1, second).text_at("status") == "uncertain"
    }

    expect to_original(admin, pairing, 1, 401).text_at("status") == "uncertain"
    expect queue_of(ann, pairing) == [(305, "cut")]
  })
}

test "where two runs overlap, viewers look there, and the export's titles stay added"
    with scenarios {
  with_server(() => {
    (admin, ann) = (log_in("admin"), sign_up("ann"))
    pairing = overlap_two_runs(admin, ann)
    expect look_in(ann.get("{pairing}/questions")) == "1:401 to 1:401"
    expect to_original(admin, pairing, 1, 50).text_at("status") == "added"
    expect to_export(admin, pairing, 1, 305).text_at("status") == "uncertain"

    // The second claim renews the first.
    for _ in 0..2 {
      expect look_in(ann.put("{pairing}/claim", position(1, 305))) == "1:401 to 1:401"
    }

    expect answer(ann, pairing, 305, each(some(position(1, 900)), none)) == "disputed"
    expect queue_of(ann, pairing) == [(305, "second_opinion")]
    expect look_in(ann.get("{pairing}/questions")) == "1:401 to 1:401"
    expect to_original(admin, pairing, 1, 50).text_at("status") == "added"
  })
}

test "neighbors that cross by under four times the tolerance meet, and others don't"
    with scenarios {
  with_server(() => {
    (tolerance, crossing, hint, titles) = each(
      (1, 397, "1:397 to 1:400", "added"),
      (1, 396, "1:0 to 1:999", "uncertain"),
      (0, 400, "1:0 to 1:999", "uncertain"),
    )

    (admin, ann) = (log_in("admin"), sign_up("ann"))
    pairing = create_pairing(admin, original: [601], export: [1000], tolerance: tolerance)
    find_all(ann, pairing, [(0, 100), (300, 400)])
    expect answer(ann, pairing, 600, position(1, crossing)) == "disputed"
    expect answer(sign_up("bo"), pairing, 600, position(1, crossing)) == "confirmed"
    expect answer(sign_up("cem"), pairing, 300, position(1, 400)) == "confirmed"

    expect queue_of(ann, pairing) == [(450, "cut")]
    expect look_in(ann.get("{pairing}/questions")) == hint
    expect to_original(admin, pairing, 1, 50).text_at("status") == titles
  })
}

test "a missing stretch where two runs overlap is removed, and isn't searched" with scenarios {
  with_server(() => {
    (admin, ann, bo) = (log_in("admin"), sign_up("ann"), sign_up("bo"))
    pairing = create_pairing(admin, original: [601], export: [1000], tolerance: 1)
    add_moments(admin, pairing, [200, 301, 399, 400])
    find_all(ann, pairing, [(0, 101), (200, 301), (300, 400), (400, 401), (600, 601)])
    for second in [301, 399] {
      expect answer(ann, pairing, second, none) == "disputed"
      expect answer(bo, pairing, second, none) == "confirmed"
    }

    expect queue_of(ann, pairing) == []
    expect to_export(admin, pairing, 1, 350).text_at("status") == "removed"
    expect to_original(admin, pairing, 1, 50).text_at("status") == "added"
    for second in [300, 400] {
      expect to_export(admin, pairing, 1, second).text_at("status") == "uncertain"
    }
  })
}

test "where neighbors are a second apart, viewers look at both of them" with scenarios {
  with_server(() => {
    (admin, ann) = (log_in("admin"), sign_up("ann"))
    pairing = create_pairing(admin, original: [601], export: [1000])
    find_all(ann, pairing, [(0, 100), (300, 400), (600, 401)])
    expect queue_of(ann, pairing) == [(450, "cut")]
    expect look_in(ann.get("{pairing}/questions")) == "1:400 to 1:401"
    for _ in 0..2 {
      expect look_in(ann.put("{pairing}/claim", position(1, 450))) == "1:400 to 1:401"
    }

    expect to_export(admin, pairing, 1, 300).json_at("maps_to") == position(1, 400)
    expect to_export(admin, pairing, 1, 450).text_at("status") == "uncertain"
    expect to_original(admin, pairing, 1, 400).json_at("maps_to") == position(1, 300)
  })
}

test "neighbors meet across the export's episodes" with scenarios {
  with_server(() => {
    (admin, ann) = (log_in("admin"), sign_up("ann"))
    pairing = create_pairing(admin, original: [601], export: [401, 599])
    find_all(ann, pairing, [(0, 100), (300, 400)])
    expect answer(ann, pairing, 600, position(2, 0)) == "accepted"
    expect queue_of(ann, pairing) == [(450, "cut")]
    expect look_in(ann.get("{pairing}/questions")) == "1:400 to 2:0"
  })
}

test "beyond a neighbor at either end of the export, viewers look at that second" with scenarios {
  with_server(() => {
    (export, before, after) =
      each((0, "1:0 to 1:0", "1:1 to 1:999"), (999, "1:0 to 1:998", "1:999 to 1:999"))

    (admin, ann) = (log_in("admin"), sign_up("ann"))
    pairing = create_pairing(admin, original: [601], export: [1000])
    find_all(ann, pairing, [(300, export)])
    expect queue_of(ann, pairing) == [(0, "sample"), (600, "sample")]
    expect look_in(ann.get("{pairing}/questions")) == before
    expect look_in(ann.put("{pairing}/claim", position(1, 600))) == after
  })
}

// The next two tests find each route by themselves. This gives them a viewer, and one request that
// works for each route that they couldn't reach by chance.
fn set_up_viewer(name: Str) -> Customer {
  (admin, viewer) = (log_in("admin"), sign_up(name))
  pairing = create_pairing(admin)
  _ = answer(viewer, pairing, 0, position(1, 5))
  _ = answer(viewer, pairing, 599, position(1, 2))
  _ = answer(admin, pairing, 599, position(1, 2))
  _ = viewer.put("{pairing}/claim", position(1, 300))
  _ = set_tolerance(admin, pairing, 1)
  for route in ["to-export", "to-original"] {
    _ = convert(admin, "{pairing}/{route}", 1, 2)
    _ = convert(admin, "{pairing}/{route}", 1, 2, last: 20)
  }

  // This one has the viewer's password, so that the request works for the viewer too.
  _ = leave(sign_up("{name}2", password_of: name), password_of: name)

  Customer {
    people: [viewer],
    staff: [admin],
    staff_only: [
      "POST /pairings",
      "DELETE /pairings/:id",
      "/pairings/:id/tolerance",
      "/editors/*",
      "/pairings/:id/moments",
      "POST /pairings/:id/questions",
      "/pairings/:id/map",
      "/pairings/:id/to-export",
      "/pairings/:id/to-original",
    ],
  }
}

test "a viewer can't use an editor's routes" with scenarios {
  set_time_limit(5m)

  // All viewers work on the same pairings.
  access_test.run(with_server, set_up_viewer, [:shared("/pairings/*")])
}

test "no sequence of requests breaks a rule" (seed: request_search.Seed) with scenarios {
  request_search.run(with_server, seed, set_up_viewer)
}
