// Creating, listing and deleting pairings.
import json
import server/scenarios { anonymous }
import ../main { with_server }
import ./requests { claim_next, create_pairing, ezel, log_in, send_answer, sign_up }

with scenarios

test "only an editor creates a pairing" {
  with_server(() => {
    expect anonymous().post("/pairings", ezel).status() == 401
    expect sign_up("ann").post("/pairings", ezel).status() == 403
    created = log_in("admin").post("/pairings", ezel)
    expect created.status() == 201 and created.json_at("export") == "[250,250]"
  })
}

test "a pairing needs a title, and episodes of a possible length" {
  with_server(() => {
    admin = log_in("admin")
    for (good, bad) in [
      ("Ezel", ""),
      ("600", ""),
      ("600", "0"),
      ("600", "21601"),
      ("250,", "-1,"),
    ] {
      expect admin.post("/pairings", ezel.replace(good, bad)).status() == 400
    }
  })
}

test "a title has up to 200 letters, and a version up to 200 episodes" {
  with_server(() => {
    admin = log_in("admin")
    for (count, status) in [(200, 201), (201, 400)] {
      episodes = json.encode(List.filled(count, 601))
      for body in [
        ezel.replace("Ezel", "ş".repeat(count)),
        ezel.replace("[600]", episodes),
        ezel.replace("[250,250]", episodes),
      ] {
        expect admin.post("/pairings", body).status() == status
      }
    }
  })
}

test "viewers see the pairings, a page at a time" {
  with_server(() => {
    (admin, ann) = (log_in("admin"), sign_up("ann"))
    first = create_pairing(admin)
    _ = create_pairing(admin, title: "Çukur")

    page = ann.get("/pairings?limit=1")
    expect page.int_at("pairings.size") == 1 and page.text_at("pairings.0.title") == "Ezel"
    expect ann.get("/pairings?from={page.text_at("next")}").text_at("pairings.0.title") == "Çukur"
    expect ann.get(first).json_at("original") == "[600]"
    expect ann.get("/pairings/unknown").status() == 404
  })
}

test "a page has 1 to 200 pairings" {
  with_server(() => {
    ann = sign_up("ann")
    for (limit, status) in [(0, 400), (1, 200), (200, 200), (201, 400)] {
      expect ann.get("/pairings?limit={limit}").status() == status
    }
  })
}

test "an editor deletes a pairing, even while a viewer holds one of its moments" {
  with_server(() => {
    (admin, ann) = (log_in("admin"), sign_up("ann"))
    pairing = create_pairing(admin)
    moment = claim_next(ann, pairing)
    expect admin.delete(pairing).status() == 204
    expect admin.delete(pairing).status() == 404
    expect send_answer(ann, pairing, moment, none).status() == 404
  })
}
