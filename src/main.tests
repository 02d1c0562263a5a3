// Starts the real server on a simulated network, disk and clock, for the scenes in src/scenes/. The
// tests here are about the server as a whole.
import server/access_test { Customer }
import server/request_search
import server/rules
import server/scenarios { anonymous }
import server/store
import ./mark { Mark, Standing }
import ./state { Claim, ClaimIndexes, MomentKey }
import ./version { EpisodeLength, Second, Version }
import ./scenes/requests {
  answer, convert, create_pairing, leave, log_in, position, set_tolerance, sign_up,
}

const admin_settings: List<Text> = ["ADMIN_NAME=admin", "ADMIN_PASSWORD=admin password"]

pub fn with_server(scenario: fn()) { scenarios.run(main, settings: admin_settings, scenario) }

// A pairing as it was saved before it had a tolerance.
data OldPairing { title: Text, original: Version, export: Version }

// The same tables with no rules, to save what today's routes can't, or would take too long to.
type Unruled {
  pairings: store.Table<Text, OldPairing> = store.Table(),
  marks: store.Table<MomentKey, Standing> = store.Table(),
  claims: store.Table<MomentKey, Claim, store.InMemory, ClaimIndexes> = store.Table(),
}

Unruled is store.Tables

Unruled is saved_state.Stored {
  keeps_members = true
  fn rules(_before: Unruled, _after: Unruled, edit _tx: saved_state.Tx) {}
}

// It has as few episodes as it can.
pub fn version_of(length: Int) -> Version {
  Version {
    episodes: List.filled_by(
      length.ceil_div(21_600),
      i => EpisodeLength(min(length - i * 21_600, 21_600)),
    ),
  }
}

pub const saved_pairing = "/pairings/saved"

// Runs the scene on a server that starts with that pairing, which has these marks. Its original
// ends at the last one, and the admin has a claim on any second that's `claimed`.
pub fn with_saved_pairing(marks: [Mark], export: Version, claimed: Second? = none, scene: fn()) {
  scenarios.run(() => {
    save_pairing(marks, export, claimed) catch _ { return 1 }
    main()
  }, settings: admin_settings, scene)
}

fn save_pairing(marks: [Mark], export: Version, claimed: Second?) {
  unruled = saved_state.Database<Unruled>.new()
  with saved_state.Store = unruled.open() {
    members.add_admin_from_env("ADMIN_NAME", "ADMIN_PASSWORD", unruled, role: admin_role)
    unruled.change(rules.no_caller(), (tables, tx) => {
      original = version_of(marks[marks.size - 1].at + 1)
      tables.pairings.put("saved", OldPairing { title: "Ezel", original, export })
      for mark in marks { tables.marks.put(("saved", mark.at), mark.standing) }
      if claimed is some(at) and tx.members.by_name("admin") is some(admin) {
        tables.claims.put(("saved", at), Claim { viewer: admin.id, expires: tx.now + 30m })
      }
    })

    unruled.close()
  }
}

test "the health check needs no token" with scenarios {
  with_server(() => { expect anonymous().get("/healthz").status() == 200 })
}

// The next two tests find each route by themselves. This gives them a viewer, and one request that
// works for each route that they couldn't reach by chance.
fn set_up_viewer(name: Str) -> Customer {
  (admin, viewer) = (log_in("admin"), sign_up(name))
  pairing = create_pairing(admin)
  _ = answer(viewer, pairing, 0, position(1, 5))
  _ = answer(viewer, pairing, 599, position(1, 2))
  _ = answer(admin, pairing, 599, position(1, 2))
  _ = viewer.put("{pairing}/claim", position(1, 300))
  _ = set_tolerance(admin, pairing, 1)
  for route in ["to-export", "to-original"] {
    _ = convert(admin, "{pairing}/{route}", 1, 2)
    _ = convert(admin, "{pairing}/{route}", 1, 2, last: 20)
  }

  // This one has the viewer's password, so that the request works for the viewer too.
  _ = leave(sign_up("{name}2", password_of: name), password_of: name)

  Customer {
    people: [viewer],
    staff: [admin],
    staff_only: [
      "POST /pairings",
      "DELETE /pairings/:id",
      "/pairings/:id/tolerance",
      "/editors/*",
      "/pairings/:id/moments",
      "POST /pairings/:id/questions",
      "/pairings/:id/map",
      "/pairings/:id/to-export",
      "/pairings/:id/to-original",
    ],
  }
}

test "a viewer can't use an editor's routes" with scenarios {
  set_time_limit(5m)

  // All viewers work on the same pairings.
  access_test.run(with_server, set_up_viewer, [:shared("/pairings/*")])
}

test "no sequence of requests breaks a rule" (seed: request_search.Seed) with scenarios {
  request_search.run(with_server, seed, set_up_viewer)
}
