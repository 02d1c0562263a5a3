// Answers that are held until a second viewer agrees.
import server/scenarios { anonymous, TestClient }
import server/two_worlds
import ../examples { found }
import ../main { saved_pairing, version_of, with_saved_pairing, with_server }
import ../mark { Mark, Report }
import ./requests {
  add_moments, answer, claim_next, create_pairing, expect_listed, find_all, log_in, look_in,
  position, queue_of, send_answer, sign_up, to_export, to_original,
}
import ./setups { start_dispute }

with scenarios

test "an answer that breaks the order goes to a second viewer" {
  with_server(() => {
    (pairing, ann, bo) = (create_pairing(log_in("admin")), sign_up("ann"), sign_up("bo"))
    expect answer(ann, pairing, 300, position(2, 50)) == "accepted"
    expect answer(ann, pairing, 599, position(1, 77)) == "disputed"
    expect ann.put("{pairing}/claim", position(1, 599)).text_at("error") == "already_answered"
    expect claim_next(ann, pairing) == position(1, 0)

    claimed = bo.post("{pairing}/claim", "")
    expect claimed.json_at("question.original") == position(1, 599)
    expect claimed.text_at("question.reason") == "second_opinion"
    expect look_in(claimed) == "2:51 to 2:249"
    expect not claimed.json_at("question").contains("77")
    expect answer(bo, pairing, 599, position(1, 77)) == "confirmed"

    // Now it's Ann's first answer that stands alone against the order.
    expect claim_next(bo, pairing) == position(1, 300)
  })
}

test "a held answer reaches the map only once it's confirmed" {
  with_server(() => {
    (admin, ann) = (log_in("admin"), sign_up("ann"))
    pairing = create_pairing(admin)
    _ = answer(ann, pairing, 300, position(2, 50))
    _ = answer(ann, pairing, 599, position(1, 77))
    expect to_export(admin, pairing, 1, 599).text_at("status") == "uncertain"
    expect to_original(admin, pairing, 1, 77).text_at("status") == "uncertain"

    _ = answer(sign_up("bo"), pairing, 599, position(1, 77))
    expect to_export(admin, pairing, 1, 599).json_at("maps_to") == position(1, 77)
  })
}

test "once the moment between them is missing, answers that cross need a second viewer" {
  with_server(() => {
    (admin, bo) = (log_in("admin"), sign_up("bo"))
    pairing = start_dispute(admin, sign_up("ann"))
    expect answer(bo, pairing, 600, position(1, 50)) == "confirmed"

    // Second 300 is now in doubt. Two viewers miss it, whether or not an editor has reopened it.
    if each(true, false) { add_moments(admin, pairing, [300]) }
    expect answer(bo, pairing, 300, none) == "disputed"
    expect_listed(admin, pairing, 0, "accepted", [100])
    expect answer(sign_up("cem"), pairing, 300, none) == "confirmed"

    // That leaves 0 at 100, on Ann's word alone, as the neighbor of 600 at 50.
    expect_listed(admin, pairing, 0, "disputed", [100])
    expect to_export(admin, pairing, 1, 0).text_at("status") == "uncertain"
    expect claim_next(bo, pairing) == position(1, 0)
  })
}

test "a second viewer can't tell what the first one answered" {
  set_time_limit(5m)
  two_worlds.run(with_server, worlds => {
    // The first answer is the admin's, since only an editor can read it back.
    (admin, bo) = (log_in("admin"), sign_up("bo"))
    pairing = create_pairing(admin)
    expect answer(admin, pairing, 300, position(2, 50)) == "accepted"
    expect claim_next(admin, pairing) == position(1, 0)
    held = worlds.secretly_either(
      owner: admin,
      outsiders: [bo, anonymous()],
      () => send_answer(admin, pairing, position(1, 0), position(2, 77)),
      () => send_answer(admin, pairing, position(1, 0), position(2, 199)),
    )

    expect held.text_at("standing") == "disputed"
    expect claim_next(bo, pairing) == position(1, 0)

    // Bo disagrees with both, so the answer stays held. His refusal is compared too.
    expect answer(bo, pairing, 0, none) == "disputed"
    expect bo.put("{pairing}/claim", position(1, 0)).text_at("error") == "already_answered"
  })
}

test "the questions are the same whether a held answer is a time or missing" {
  with_server(() => {
    (admin, ann) = (log_in("admin"), sign_up("ann"))
    (timed, missed) = (start_dispute(admin, ann), start_dispute(admin, ann, none))
    expect ann.get("{timed}/questions").body == ann.get("{missed}/questions").body
  })
}

// A pairing of one episode each, in which Ann finds both ends, and says that second 300 is missing.
fn hold_missing(admin: TestClient, ann: TestClient) -> Text {
  pairing = create_pairing(admin, original: [601], export: [501])
  find_all(ann, pairing, [(0, 0), (600, 500)])
  expect answer(ann, pairing, 300, none) == "disputed"
  pairing
}

test "a missing answer is held, and the gaps beside it are uncertain" {
  with_server(() => {
    (admin, ann) = (log_in("admin"), sign_up("ann"))
    pairing = hold_missing(admin, ann)
    expect queue_of(ann, pairing) == [(300, "second_opinion")]
    expect look_in(ann.get("{pairing}/questions")) == "1:1 to 1:499"
    for second in [150, 300, 450] {
      expect to_export(admin, pairing, 1, second).text_at("status") == "uncertain"
    }

    expect to_original(admin, pairing, 1, 250).text_at("status") == "uncertain"
    expect ann.post("{pairing}/claim", "").status() == 204
  })
}

test "a moment is removed once a second viewer says that it's missing" {
  with_server(() => {
    admin = log_in("admin")
    pairing = hold_missing(admin, sign_up("ann"))
    expect answer(sign_up("bo"), pairing, 300, none) == "confirmed"
    expect_listed(admin, pairing, 1, "confirmed", [none, none])
    expect to_export(admin, pairing, 1, 300).text_at("status") == "removed"
    expect queue_of(admin, pairing) == [(150, "cut"), (450, "cut")]
  })
}

test "two viewers who find a moment outvote one who missed it" {
  with_server(() => {
    admin = log_in("admin")
    pairing = hold_missing(admin, sign_up("ann"))
    expect answer(sign_up("bo"), pairing, 300, position(1, 300)) == "disputed"
    expect answer(sign_up("cem"), pairing, 300, position(1, 300)) == "confirmed"
    expect_listed(admin, pairing, 1, "confirmed", [none, 300, 300])
    expect to_export(admin, pairing, 1, 150).json_at("maps_to") == position(1, 150)
    expect not admin.get("{pairing}/map").contains("removed")
    expect queue_of(admin, pairing) == [(450, "cut")]
  })
}

test "a viewer who says that everything is missing removes nothing" {
  with_server(() => {
    (admin, ann) = (log_in("admin"), sign_up("ann"))
    pairing = create_pairing(admin, original: [601], export: [501])
    for _ in 0..3 {
      moment = claim_next(ann, pairing)
      expect send_answer(ann, pairing, moment, none).text_at("standing") == "disputed"
    }

    expect ann.post("{pairing}/claim", "").status() == 204
    map = admin.get("{pairing}/map")
    expect map.json_at("original") == `[{"episode":1,"first":0,"last":600,"status":"uncertain"}]`
    expect map.json_at("export") == `[{"episode":1,"first":0,"last":500,"status":"uncertain"}]`
  })
}

test "a missing answer that an older build accepted is in use until it's reopened" {
  missed = Mark { at: 300, standing: :accepted(Report { viewer: "ann", answer: :missing }) }
  with_saved_pairing([found(0, 0), missed, found(600, 500)], version_of(501), () => {
    (admin, ann) = (log_in("admin"), sign_up("ann"))
    expect queue_of(ann, saved_pairing) == [(150, "cut"), (450, "cut")]
    expect answer(ann, saved_pairing, 150, none) == "disputed"
    expect to_export(admin, saved_pairing, 1, 150).text_at("status") == "uncertain"
    expect_listed(admin, saved_pairing, 2, "accepted", [none])
    expect to_export(admin, saved_pairing, 1, 300).text_at("status") == "removed"

    add_moments(admin, saved_pairing, [300])
    expect answer(ann, saved_pairing, 300, none) == "disputed"
    expect to_export(admin, saved_pairing, 1, 300).text_at("status") == "uncertain"
  })
}
