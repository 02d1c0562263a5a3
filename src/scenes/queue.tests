// Which questions are asked, and who may claim and answer them.
import tasks
import server/scenarios { wait }
import ../main { with_server }
import ./requests {
  answer, claim_next, create_pairing, find_all, leave, log_in, look_in, note_json, position,
  queue_of, send_answer, sign_up, to_export, to_original,
}

with scenarios

test "a new pairing starts with samples in its queue" {
  with_server(() => {
    (pairing, ann) = (create_pairing(log_in("admin")), sign_up("ann"))
    page = ann.get("{pairing}/questions?skip=1&limit=1")
    expect page.int_at("open") == 3 and page.int_at("questions.size") == 1
    expect page.json_at("questions.0.original") == position(1, 300)
    expect page.text_at("questions.0.reason") == "sample"
    expect look_in(page) == "1:0 to 2:249"
    expect ann.get("{pairing}/questions?skip=9").int_at("questions.size") == 0
    expect ann.get("/pairings/unknown/questions").status() == 404
  })
}

test "answers with different shifts lead to a question between them" {
  with_server(() => {
    (pairing, ann) = (create_pairing(log_in("admin")), sign_up("ann"))
    find_all(ann, pairing, [(0, 0)])
    find_all(ann, pairing, [(300, 50), (599, 249)], episode: 2)

    // The first two have the same shift, but lie in different episodes of the export.
    expect queue_of(ann, pairing) == [(150, "cut"), (450, "cut")]
    expect claim_next(ann, pairing) == position(1, 150)

    expect answer(ann, pairing, 450, none) == "disputed"
    expect answer(sign_up("bo"), pairing, 450, none) == "confirmed"
    expect queue_of(ann, pairing) == [(150, "cut"), (375, "cut"), (525, "cut")]
  })
}

test "a cut is searched for across the episodes of both versions" {
  with_server(() => {
    (admin, ann) = (log_in("admin"), sign_up("ann"))
    pairing = create_pairing(admin, original: [2, 101], export: [10, 10, 70])
    for (original, export) in [
      ((1, 0), (1, 5)),
      ((1, 1), (1, 6)),
      ((2, 0), (1, 7)),
      ((2, 100), (3, 60)),
    ] {
      moment = position(original.0, original.1)
      expect claim_next(ann, pairing) == moment
      expect send_answer(ann, pairing, moment, position(export.0, export.1)).status() == 201
    }

    queue = ann.get("{pairing}/questions")
    expect queue.int_at("open") == 1 and queue.text_at("questions.0.reason") == "cut"
    expect queue.json_at("questions.0.original") == position(2, 50)
    expect queue.json_at("questions.0.look_in")
      == `{"first":{"episode":1,"second":8},"last":{"episode":3,"second":59}}`

    expect admin.get("{pairing}/moments").json_at("moments.3.original") == position(2, 100)
    expect to_export(admin, pairing, 2, 100).json_at("maps_to") == position(3, 60)
    expect to_original(admin, pairing, 3, 60).json_at("maps_to") == position(2, 100)
    expect to_export(admin, pairing, 2, 99).body == `{"status":"uncertain"}`
    expect to_original(admin, pairing, 2, 0).body == `{"status":"uncertain"}`
  })
}

test "the queue is in the order of its reasons, and a viewer is given the first that they may answer" {
  with_server(() => {
    (admin, ann, bo) = (log_in("admin"), sign_up("ann"), sign_up("bo"))
    pairing = create_pairing(admin, original: [1501], export: [1000])
    find_all(ann, pairing, [(0, 0), (900, 400)])
    for second in [300, 600, 1500] { expect answer(ann, pairing, second, none) == "disputed" }
    for second in [300, 600] { expect answer(bo, pairing, second, none) == "confirmed" }

    expect queue_of(ann, pairing) == [
      (1500, "second_opinion"),
      (1200, "sample"),
      (150, "cut"),
      (750, "cut"),
      (450, "hidden_scene"),
    ]
    for i in 0..5 {
      expected = if i < 2 { "1:401 to 1:999" } else { "1:1 to 1:399" }
      expect look_in(ann.get("{pairing}/questions?skip={i}")) == expected
    }

    expect to_export(admin, pairing, 1, 300, last: 600).body == note_json("uncertain", [])
    expect claim_next(ann, pairing) == position(1, 1200)
    expect claim_next(bo, pairing) == position(1, 1500)
  })
}

test "viewers who claim at the same time get different moments" {
  with_server(() => {
    pairing = create_pairing(log_in("admin"))
    viewers = ["ann", "bo", "cem"].map(name => sign_up(name))
    moments = simulate(only: [], () => tasks.map_index(3, i => claim_next(viewers[i], pairing)))
    expect moments.sorted() == [position(1, 0), position(1, 300), position(1, 599)]
    expect sign_up("deniz").post("{pairing}/claim", "").status() == 204
  })
}

test "a viewer can choose a free question, and holds one at a time" {
  with_server(() => {
    (pairing, ann, bo) = (create_pairing(log_in("admin")), sign_up("ann"), sign_up("bo"))
    expect claim_next(ann, pairing) == position(1, 0)
    expect ann.put("{pairing}/claim", position(1, 300)).status() == 200
    expect claim_next(ann, pairing) == position(1, 300)

    expect claim_next(bo, pairing) == position(1, 0)
    expect bo.put("{pairing}/claim", position(1, 300)).text_at("error") == "claimed"
    expect bo.put("{pairing}/claim", position(1, 301)).text_at("error") == "not_asked"
    expect bo.put("{pairing}/claim", position(2, 0)).text_at("error") == "no_such_time"
    expect ann.put("{pairing}/claim", position(1, 0)).text_at("error") == "claimed"
  })
}

test "a viewer has a claim in each pairing, and giving one up leaves the other" {
  with_server(() => {
    (admin, ann, bo) = (log_in("admin"), sign_up("ann"), sign_up("bo"))
    first = create_pairing(admin, original: [601], export: [601])
    second = create_pairing(admin, original: [601], export: [601])
    for pairing in [first, second] { expect claim_next(ann, pairing) == position(1, 0) }
    expect ann.delete("{second}/claim").status() == 204

    expect claim_next(bo, first) == position(1, 300)
    expect claim_next(bo, second) == position(1, 0)
    expect send_answer(ann, first, position(1, 0), position(1, 0)).status() == 201
  })
}

test "a moment is free again once its claim expires, is released or loses its viewer" {
  with_server(() => {
    (pairing, ann, bo) = (create_pairing(log_in("admin")), sign_up("ann"), sign_up("bo"))
    first = claim_next(ann, pairing)
    wait(29m)
    expect bo.put("{pairing}/claim", first).status() == 409
    wait(1m)
    expect claim_next(bo, pairing) == first

    expect ann.delete("{pairing}/claim").status() == 404
    expect bo.delete("{pairing}/claim").status() == 204
    expect claim_next(ann, pairing) == first

    expect leave(ann).status() == 204
    wait(1m)
    expect claim_next(bo, pairing) == first
  })
}

test "a claim is renewed even if its question has left the queue" {
  with_server(() => {
    (admin, ann, cem) = (log_in("admin"), sign_up("ann"), sign_up("cem"))
    pairing = create_pairing(admin, original: [601], export: [1000])
    find_all(ann, pairing, [(0, 100), (300, 350)])
    moment = position(1, 150)
    expect cem.put("{pairing}/claim", moment).status() == 200

    // While Cem looks, second 300 is put in doubt, so the gap before it has to wait.
    expect answer(ann, pairing, 600, position(1, 200)) == "disputed"
    expect answer(admin, pairing, 600, position(1, 200)) == "confirmed"
    expect admin.put("{pairing}/claim", moment).text_at("error") == "not_asked"

    wait(29m)
    renewed = if each(true, false) {
      cem.post("{pairing}/claim", "")
    } else {
      cem.put("{pairing}/claim", moment)
    }

    expect renewed.status() == 200 and renewed.json_at("question.original") == moment
    wait(29m)
    if each(true, false) {
      expect send_answer(cem, pairing, moment, position(1, 180)).text_at("standing") == "accepted"
    } else {
      wait(1m)  // Once it has expired, only the queue's questions are on offer.
      expect cem.put("{pairing}/claim", moment).text_at("error") == "not_asked"
      expect claim_next(cem, pairing) == position(1, 300)
    }
  })
}

test "only a live claim's holder can answer, and only once" {
  with_server(() => {
    (pairing, ann, bo) = (create_pairing(log_in("admin")), sign_up("ann"), sign_up("bo"))
    moment = claim_next(ann, pairing)
    expect send_answer(bo, pairing, moment, none).text_at("error") == "not_claimed"
    expect send_answer(ann, pairing, position(1, 300), none).text_at("error") == "not_claimed"
    wait(30m)
    expect send_answer(ann, pairing, moment, none).text_at("error") == "not_claimed"

    expect claim_next(ann, pairing) == moment
    statuses = simulate(
      only: [],
      () => tasks.map_index(2, _ => send_answer(ann, pairing, moment, none).status()),
    )
    expect statuses.has(201) and statuses.has(409)
  })
}

test "an answer is either a time in the export or missing" {
  with_server(() => {
    (pairing, ann) = (create_pairing(log_in("admin")), sign_up("ann"))
    moment = claim_next(ann, pairing)
    for export in ["null", position(1, 250), position(3, 0), position(1, 0) + `,"missing":true`] {
      expect send_answer(ann, pairing, moment, export).status() == 400
    }

    expect send_answer(ann, pairing, moment, position(1, 249)).status() == 201
  })
}
