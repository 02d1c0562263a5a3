// Setting a pairing's tolerance, and how it makes answers agree and evens them out into runs.
import tasks
import server/scenarios { power_loss, start }
import ../examples { found }
import ../main { saved_pairing, version_of, with_saved_pairing, with_server }
import ./requests {
  add_moments, answer, answers_json, claim_next, create_pairing, expect_listed, ezel, find_all,
  log_in, look_in, position, queue_of, send_answer, set_tolerance, sign_up, to_export, to_original,
}
import ./setups { slip_twice, start_dispute }

with scenarios

test "a pairing shows its tolerance, which is 0 unless it's given one" {
  with_server(() => {
    (admin, ann) = (log_in("admin"), sign_up("ann"))
    (field, tolerance) = each(("", 0), (`,"tolerance":0`, 0), (`,"tolerance":5`, 5))
    created = admin.post("/pairings", ezel.replace(`}`, field + `}`))
    expect created.int_at("tolerance") == tolerance
    expect ann.get("/pairings/{created.text_at("id")}").int_at("tolerance") == tolerance
    expect ann.get("/pairings").int_at("pairings.0.tolerance") == tolerance
  })
}

test "a tolerance is a whole number from 0 to 5" {
  with_server(() => {
    admin = log_in("admin")
    pairing = create_pairing(admin, original: [601], export: [1000], tolerance: 2)
    for bad in ["6", "-1", "1.5", "null", `"1"`] {
      field = `"tolerance":` + bad
      expect admin.post("/pairings", ezel.replace(`}`, ",{field}\}")).status() == 400
      expect admin.put("{pairing}/tolerance", "\{{field}\}").status() == 400
    }

    expect admin.put("{pairing}/tolerance", `{}`).status() == 400
    expect admin.get(pairing).int_at("tolerance") == 2
  })
}

test "only an editor changes the tolerance, and it outlasts a restart" {
  with_server(() => {
    (admin, ann) = (log_in("admin"), sign_up("ann"))
    (pairing, other) = (create_pairing(admin), create_pairing(admin))
    expect set_tolerance(admin, pairing, 5) == 204
    expect set_tolerance(ann, pairing, 1) == 403
    expect set_tolerance(admin, "/pairings/unknown", 1) == 404

    power_loss()
    start([])
    expect ann.get(pairing).int_at("tolerance") == 5 and ann.get(other).int_at("tolerance") == 0
  })
}

test "a pairing that an older build saved has a tolerance of 0" {
  with_saved_pairing([found(0, 101), found(300, 399), found(600, 700)], version_of(1000), () => {
    admin = log_in("admin")
    expect admin.get(saved_pairing).int_at("tolerance") == 0
    expect queue_of(admin, saved_pairing) == [(150, "cut"), (450, "cut")]
    expect to_export(admin, saved_pairing, 1, 300).json_at("maps_to") == position(1, 399)
  })
}

test "times that are a second apart agree across the export's episodes" {
  with_server(() => {
    (admin, ann) = (log_in("admin"), sign_up("ann"))
    pairing = create_pairing(admin)
    expect set_tolerance(admin, pairing, 1) == 204
    expect answer(ann, pairing, 300, position(2, 50)) == "accepted"
    expect answer(ann, pairing, 599, position(1, 249)) == "disputed"
    expect answer(admin, pairing, 599, position(2, 0)) == "confirmed"
    expect to_export(admin, pairing, 1, 599).json_at("maps_to") == position(2, 0)
  })
}

test "raising the tolerance confirms nothing, and lowering it undoes nothing" {
  with_server(() => {
    admin = log_in("admin")
    pairing = start_dispute(admin, sign_up("ann"))
    expect answer(sign_up("bo"), pairing, 600, position(1, 700)) == "disputed"
    expect answer(sign_up("cem"), pairing, 600, position(1, 701)) == "disputed"
    expect set_tolerance(admin, pairing, 1) == 204
    expect_listed(admin, pairing, 2, "disputed", [50, 700, 701])

    expect answer(sign_up("dua"), pairing, 600, position(1, 699)) == "confirmed"
    expect set_tolerance(admin, pairing, 0) == 204
    expect_listed(admin, pairing, 2, "confirmed", [50, 700, 701, 699])
  })
}

test "an answer that races with a new tolerance is ruled on by one or the other" {
  with_server(() => {
    (admin, bo) = (log_in("admin"), sign_up("bo"))
    pairing = start_dispute(admin, sign_up("ann"))
    moment = claim_next(bo, pairing)
    replies = simulate(only: [], () => tasks.map_index(2, i => match i {
      0 => send_answer(bo, pairing, moment, position(1, 51))
      else => admin.put("{pairing}/tolerance", `{"tolerance":1}`)
    }))

    expect replies.map(reply => reply.status()) == [201, 204]
    expect_listed(admin, pairing, 2, replies[0].text_at("standing"), [50, 51])
    expect admin.get(pairing).int_at("tolerance") == 1
  })
}

test "the order is judged on the given times, and not the aligned ones" {
  with_server(() => {
    (admin, ann) = (log_in("admin"), sign_up("ann"))
    pairing = slip_twice(admin, ann)

    // Second 300 was found at 399, and is aligned to 400.
    (second, export, standing) = each((299, 399, "disputed"), (301, 400, "accepted"))
    add_moments(admin, pairing, [second])
    expect answer(ann, pairing, second, position(1, export)) == standing
  })
}

test "answers that are a second off make one stretch" {
  with_server(() => {
    admin = log_in("admin")
    pairing = slip_twice(admin, sign_up("ann"))
    expect queue_of(admin, pairing) == []
    expect admin.get("{pairing}/map").json_at("original")
      == `[{"episode":1,"first":0,"last":600,"status":"matched","maps_to":{"episode":1,"second":100}}]`
    expect to_export(admin, pairing, 1, 150).json_at("maps_to") == position(1, 250)
    expect to_original(admin, pairing, 1, 250).json_at("maps_to") == position(1, 150)
    expect to_original(admin, pairing, 1, 99).text_at("status") == "added"
  })
}

// An accepted moment as an editor's list has it.
fn accepted_json(second: Int, given: Int, aligned: Int?) -> Text {
  rest = if aligned is some(time) { `,"aligned":` + position(1, time) } else { "" }
  answers = answers_json([given])
  "\{\"original\":{position(1, second)},\"standing\":\"accepted\",\"answers\":{answers}{rest}\}"
}

test "a moment lists its aligned time if that differs, even on a page of its own" {
  with_server(() => {
    admin = log_in("admin")
    pairing = slip_twice(admin, sign_up("ann"))
    moments = [
      accepted_json(0, 101, 100),
      accepted_json(300, 399, 400),
      accepted_json(600, 700, none),
    ]
    expect admin.get("{pairing}/moments").json_at("moments") == "[{moments.join(",")}]"

    var page = admin.get("{pairing}/moments?limit=1")
    for i, moment in moments {
      if i > 0 {
        page = admin.get("{pairing}/moments?limit=1&from={page.text_at("next")}")
      }

      expect page.json_at("moments") == "[{moment}]"
    }

    expect page.body.contains(`"next":null`)
    expect set_tolerance(admin, pairing, 0) == 204
    expect not admin.get("{pairing}/moments").contains("aligned")
  })
}

test "the later of two times that agree is in use, and is aligned like any other" {
  with_server(() => {
    (admin, ann, bo) = (log_in("admin"), sign_up("ann"), sign_up("bo"))
    pairing = create_pairing(admin, original: [601], export: [1000], tolerance: 1)
    find_all(ann, pairing, [(0, 100), (600, 700)])
    expect answer(ann, pairing, 300, none) == "disputed"
    expect answer(bo, pairing, 300, position(1, 399)) == "disputed"
    expect answer(sign_up("cem"), pairing, 300, position(1, 401)) == "disputed"
    expect not admin.get("{pairing}/moments").contains("aligned")

    expect answer(sign_up("dua"), pairing, 300, position(1, 402)) == "confirmed"
    expect_listed(admin, pairing, 1, "confirmed", [none, 399, 401, 402])
    expect admin.get("{pairing}/moments").json_at("moments.1.aligned") == position(1, 401)
    expect queue_of(ann, pairing) == []
    expect to_export(admin, pairing, 1, 0).json_at("maps_to") == position(1, 101)

    add_moments(admin, pairing, [301])
    expect answer(bo, pairing, 301, position(1, 402)) == "disputed"
  })
}

test "the map and the queue follow the tolerance at once, and a claim outlasts it" {
  with_server(() => {
    (admin, bo) = (log_in("admin"), sign_up("bo"))
    pairing = slip_twice(admin, sign_up("ann"))
    map = admin.get("{pairing}/map").body
    expect set_tolerance(admin, pairing, 0) == 204
    expect queue_of(bo, pairing) == [(150, "cut"), (450, "cut")]
    expect to_export(admin, pairing, 1, 150).text_at("status") == "uncertain"
    expect to_export(admin, pairing, 1, 300).json_at("maps_to") == position(1, 399)

    moment = claim_next(bo, pairing)
    expect moment == position(1, 150)
    expect set_tolerance(admin, pairing, 1) == 204
    expect admin.get("{pairing}/map").body == map and queue_of(bo, pairing) == []

    if each(true, false) {
      expect look_in(bo.post("{pairing}/claim", "")) == "1:101 to 1:399"
    }

    receipt = send_answer(bo, pairing, moment, position(1, 251))
    expect receipt.status() == 201 and receipt.text_at("standing") == "accepted"
    expect to_export(admin, pairing, 1, 150).json_at("maps_to") == position(1, 250)
  })
}

test "a run reaches across an open moment, but not a missing one" {
  with_server(() => {
    (admin, ann) = (log_in("admin"), sign_up("ann"))
    pairing = create_pairing(admin, original: [601], export: [1000], tolerance: 2)
    find_all(ann, pairing, [(0, 100), (600, 701)])
    expect to_export(admin, pairing, 1, 600).json_at("maps_to") == position(1, 700)
    expect to_export(admin, pairing, 1, 150).text_at("status") == "uncertain"
    expect queue_of(ann, pairing) == [(300, "sample")]
    expect look_in(ann.get("{pairing}/questions")) == "1:101 to 1:699"

    expect answer(ann, pairing, 300, none) == "disputed"
    expect to_export(admin, pairing, 1, 600).json_at("maps_to") == position(1, 700)
    expect answer(sign_up("bo"), pairing, 300, none) == "confirmed"
    expect to_export(admin, pairing, 1, 600).json_at("maps_to") == position(1, 701)
    expect queue_of(ann, pairing) == [(150, "cut"), (450, "cut")]
  })
}

test "shifts that are over twice the tolerance apart get a question between them" {
  with_server(() => {
    (admin, ann) = (log_in("admin"), sign_up("ann"))
    near = create_pairing(admin, original: [601], export: [1000], tolerance: 2)
    find_all(ann, near, [(0, 100), (300, 400), (600, 704)])
    expect queue_of(ann, near) == []
    expect to_export(admin, near, 1, 0).json_at("maps_to") == position(1, 102)

    far = create_pairing(admin, original: [601], export: [1000], tolerance: 2)
    find_all(ann, far, [(0, 100), (300, 400), (600, 705)])
    expect to_export(admin, far, 1, 0).json_at("maps_to") == position(1, 100)
    expect queue_of(ann, far) == [(450, "cut")]
    expect look_in(ann.get("{far}/questions")) == "1:401 to 1:704"
  })
}

test "a run stays inside the export" {
  with_server(() => {
    (admin, ann) = (log_in("admin"), sign_up("ann"))
    equal = create_pairing(admin, original: [601], export: [601], tolerance: 1)
    find_all(ann, equal, [(0, 1), (300, 301), (600, 600)])
    expect queue_of(ann, equal) == []
    for side in ["original", "export"] {
      expect admin.get("{equal}/map").json_at(side)
        == `[{"episode":1,"first":0,"last":600,"status":"matched","maps_to":{"episode":1,"second":0}}]`
    }

    shorter = create_pairing(admin, original: [601], export: [600], tolerance: 1)
    find_all(ann, shorter, [(0, 0), (300, 300), (600, 599)])
    expect to_export(admin, shorter, 1, 600).json_at("maps_to") == position(1, 599)
    expect queue_of(ann, shorter) == [(450, "cut")]
  })
}

test "a run goes on across the episodes of both versions" {
  with_server(() => {
    (admin, ann) = (log_in("admin"), sign_up("ann"))
    pairing = create_pairing(admin, original: [11, 11], export: [20, 20], tolerance: 1)
    for export in [position(1, 10), position(1, 19), position(2, 0), position(2, 11)] {
      expect send_answer(ann, pairing, claim_next(ann, pairing), export).status() == 201
    }

    expect queue_of(ann, pairing) == []
    expect to_export(admin, pairing, 2, 10).json_at("maps_to") == position(2, 10)
  })
}
