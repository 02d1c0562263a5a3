// The editor's list of moments, which keeps every acknowledged answer until its moment is reopened.
import tasks
import server/scenarios { kill, start, wait }
import ../main { with_server }
import ./requests {
  add_moments, answer, claim_next, create_pairing, expect_listed, leave, log_in, position,
  send_answer, sign_up, to_export, to_original,
}
import ./setups { finish_ezel, outvote_ann, start_dispute }

with scenarios

test "an editor reads the answers, and has a moment looked at again" {
  with_server(() => {
    (admin, ann) = (log_in("admin"), sign_up("ann"))
    pairing = create_pairing(admin)
    finish_ezel(ann, admin, pairing)
    page = admin.get("{pairing}/moments?limit=1")
    expect page.json_at("moments.0.answers") == `[{"found":{"episode":1,"second":20}}]`
    rest = admin.get("{pairing}/moments?from={page.text_at("next")}")
    expect rest.json_at("moments.0.original") == position(1, 150)
    expect rest.body.contains(`"standing":"confirmed","answers":["missing","missing"]`)

    // Second 300 has an answer, and 270 is inside a matched stretch.
    for second in [300, 270] {
      add_moments(admin, pairing, [second])
      expect to_export(admin, pairing, 1, 280).text_at("status") == "uncertain"
      expect claim_next(ann, pairing) == position(1, second)
      finish_ezel(ann, admin, pairing)
      expect to_export(admin, pairing, 1, 280).text_at("status") == "matched"
    }

    expect admin.post("{pairing}/questions", position(1, 600)).status() == 400
  })
}

test "reopening a confirmed moment discards all of its answers" {
  with_server(() => {
    (admin, ann) = (log_in("admin"), sign_up("ann"))
    pairing = start_dispute(admin, ann)
    outvote_ann(pairing, sign_up("bo"), sign_up("cem"))
    add_moments(admin, pairing, [600])
    expect_listed(admin, pairing, 2, "asked", [])
    expect answer(ann, pairing, 600, position(1, 700)) == "accepted"
    expect_listed(admin, pairing, 2, "accepted", [700])
  })
}

test "an outvoted answer is listed, and stays out of the map" {
  with_server(() => {
    (admin, ann) = (log_in("admin"), sign_up("ann"))
    pairing = start_dispute(admin, ann)
    outvote_ann(pairing, sign_up("bo"), sign_up("cem"))
    expect_listed(admin, pairing, 2, "confirmed", [50, 700, 700])
    expect ann.get("{pairing}/questions").int_at("open") == 0
    expect to_export(admin, pairing, 1, 450).json_at("maps_to") == position(1, 550)
    expect to_export(admin, pairing, 1, 600).json_at("maps_to") == position(1, 700)
    expect to_original(admin, pairing, 1, 50).text_at("status") == "added"
  })
}

test "equal answers are listed twice, and one that's put in doubt only once" {
  with_server(() => {
    (admin, bo) = (log_in("admin"), sign_up("bo"))
    pairing = start_dispute(admin, sign_up("ann"))
    expect answer(bo, pairing, 600, position(1, 50)) == "confirmed"
    expect_listed(admin, pairing, 2, "confirmed", [50, 50])
    expect_listed(admin, pairing, 1, "disputed", [400])
    expect_listed(admin, pairing, 0, "accepted", [100])

    expect answer(bo, pairing, 300, none) == "disputed"
    expect answer(sign_up("cem"), pairing, 300, position(1, 400)) == "confirmed"
    expect_listed(admin, pairing, 1, "confirmed", [400, none, 400])
    expect to_export(admin, pairing, 1, 300).json_at("maps_to") == position(1, 400)
    expect_listed(admin, pairing, 2, "confirmed", [50, 50])
  })
}

test "a moment that's confirmed as missing still lists where it was found" {
  with_server(() => {
    admin = log_in("admin")
    pairing = start_dispute(admin, sign_up("ann"))
    expect answer(sign_up("bo"), pairing, 600, none) == "disputed"
    expect answer(sign_up("cem"), pairing, 600, position(1, 700)) == "disputed"
    expect answer(sign_up("dua"), pairing, 600, none) == "confirmed"
    expect_listed(admin, pairing, 2, "confirmed", [50, none, 700, none])
    expect to_export(admin, pairing, 1, 600).text_at("status") == "removed"
  })
}

test "a moment's answers outlast a repeat, a deleted account and a kill" {
  with_server(() => {
    (admin, ann, cem) = (log_in("admin"), sign_up("ann"), sign_up("cem"))
    pairing = start_dispute(admin, ann)
    outvote_ann(pairing, sign_up("bo"), cem)
    expect send_answer(cem, pairing, position(1, 600), position(1, 700)).status() == 409
    expect leave(ann).status() == 204
    wait(1m)
    kill()
    start([])
    expect_listed(admin, pairing, 2, "confirmed", [50, 700, 700])
  })
}

test "an answer that's repeated with its key gets the same reply, even after a kill" {
  with_server(() => {
    (admin, ann) = (log_in("admin"), sign_up("ann"))
    pairing = create_pairing(admin, original: [601], export: [601])
    moment = claim_next(ann, pairing)
    expect moment == position(1, 0)
    keyed = ann.with_header("Idempotency-Key", "a")
    first = send_answer(keyed, pairing, moment, none)
    expect first.status() == 201 and first.text_at("standing") == "disputed"

    for restarts in [false, true] {
      if restarts {
        kill()
        start([])
      }

      repeat = send_answer(keyed, pairing, moment, none)
      expect repeat.status() == 201 and repeat.body == first.body
    }

    refused = send_answer(ann.with_header("Idempotency-Key", "b"), pairing, moment, none)
    expect refused.status() == 409 and refused.text_at("error") == "not_claimed"
    expect_listed(admin, pairing, 0, "disputed", [none])
  })
}

test "whatever fails, an acknowledged answer is kept and a retry doesn't confirm it" {
  with_server(() => {
    (pairing, viewers) = (create_pairing(log_in("admin")), [sign_up("ann"), sign_up("bo")])
    _ = answer(viewers[0], pairing, 0, position(2, 0))
    moments = viewers.map(viewer => claim_next(viewer, pairing))
    replies = simulate(
      () => tasks.map_index(2, i => send_answer(viewers[i], pairing, moments[i], position(1, i)))
    )

    for i, reply in replies {
      retry = send_answer(viewers[i], pairing, moments[i], position(1, i))
      if reply.end is :status(201) { expect retry.text_at("error") == "not_claimed" }
    }

    open = viewers[0].get("{pairing}/questions")
    expect open.int_at("open") == 2
    for i in 0..2 {
      expect open.text_at("questions.{i}.reason") == "second_opinion"
    }
  })
}

test "whatever fails, a deciding answer that's sent twice at once is listed once" {
  with_server(() => {
    (admin, ann, bo, cem) = (log_in("admin"), sign_up("ann"), sign_up("bo"), sign_up("cem"))
    pairing = start_dispute(admin, ann)
    expect answer(bo, pairing, 600, position(1, 700)) == "disputed"
    moment = claim_next(cem, pairing)

    // Ann, who doesn't hold the moment, repeats her own answer meanwhile.
    senders = [(cem, 700), (cem, 700), (ann, 50)]
    replies = simulate(() => tasks.map_index(3, i => {
      send_answer(senders[i].0, pairing, moment, position(1, senders[i].1))
    }))

    retry = send_answer(cem, pairing, moment, position(1, 700))
    expect (replies + [retry]).count(reply => reply.end is :status(201)) <= 1
    expect_listed(admin, pairing, 2, "confirmed", [50, 700, 700])
  })
}
