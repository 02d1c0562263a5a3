// Moving a scene note to the other version.
import server/scenarios { TestClient }
import ../main { with_server }
import ./requests {
  add_moments, answer, convert, create_pairing, find_all, log_in, note_json, position, queue_of,
  sign_up, to_export, to_original,
}

with scenarios

// The export leaves out seconds 100 to 149, and its episodes open with 30 and 20 seconds of their
// own.
fn cut_and_split(admin: TestClient, ann: TestClient) -> Text {
  pairing = create_pairing(admin, original: [601], export: [300, 400])
  add_moments(admin, pairing, [99, 100, 149, 150, 319, 320])
  find_all(ann, pairing, [(0, 30), (99, 129), (150, 130), (300, 280), (319, 299)])
  find_all(ann, pairing, [(320, 20), (600, 300)], episode: 2)

  bo = sign_up("bo")
  for second in [100, 149] {
    expect answer(ann, pairing, second, none) == "disputed"
    expect answer(bo, pairing, second, none) == "confirmed"
  }

  pairing
}

test "a note that's all in the export is matched, and a time with no `last` has no places" {
  with_server(() => {
    admin = log_in("admin")
    pairing = cut_and_split(admin, sign_up("ann"))
    expect to_export(admin, pairing, 1, 10, last: 60).body
      == `{"status":"matched","places":[{"episode":1,"first":40,"last":90}]}`
    expect to_export(admin, pairing, 1, 10, last: 10).body == note_json("matched", [(1, 40, 40)])
    expect to_export(admin, pairing, 1, 10).body
      == `{"status":"matched","maps_to":{"episode":1,"second":40}}`
  })
}

test "a note with a cut in it is trimmed to one place, and one inside a cut is removed" {
  with_server(() => {
    admin = log_in("admin")
    pairing = cut_and_split(admin, sign_up("ann"))
    expect to_export(admin, pairing, 1, 90, last: 160).body == note_json("trimmed", [(1, 120, 140)])
    expect to_export(admin, pairing, 1, 120, last: 160).body
      == note_json("trimmed", [(1, 130, 140)])
    expect to_export(admin, pairing, 1, 90, last: 120).body == note_json("trimmed", [(1, 120, 129)])
    expect to_export(admin, pairing, 1, 100, last: 149).body == `{"status":"removed","places":[]}`
  })
}

test "a note has a place in each of the export's episodes that it plays in" {
  with_server(() => {
    admin = log_in("admin")
    pairing = cut_and_split(admin, sign_up("ann"))
    expect to_export(admin, pairing, 1, 310, last: 330).body
      == note_json("matched", [(1, 290, 299), (2, 20, 30)])
    expect to_export(admin, pairing, 1, 0, last: 600).body
      == note_json("trimmed", [(1, 30, 299), (2, 20, 300)])
  })
}

test "a note moves from the export to the original, without what was added" {
  with_server(() => {
    admin = log_in("admin")
    pairing = cut_and_split(admin, sign_up("ann"))
    expect to_original(admin, pairing, 1, 120, last: 140).body
      == note_json("matched", [(1, 90, 99), (1, 150, 160)])
    expect to_original(admin, pairing, 2, 10, last: 30).body
      == note_json("trimmed", [(1, 320, 330)])
    expect to_original(admin, pairing, 2, 0, last: 19).body == `{"status":"added","places":[]}`
  })
}

test "a note's places are in its own order where scenes were moved" {
  with_server(() => {
    (admin, ann) = (log_in("admin"), sign_up("ann"))
    pairing = create_pairing(admin, original: [601], export: [601])
    add_moments(admin, pairing, [299])
    find_all(ann, pairing, [(0, 301), (299, 600)])
    expect answer(ann, pairing, 300, position(1, 0)) == "disputed"
    expect answer(sign_up("bo"), pairing, 300, position(1, 0)) == "confirmed"
    expect answer(sign_up("cem"), pairing, 299, position(1, 600)) == "confirmed"
    find_all(ann, pairing, [(600, 300)])

    expect to_export(admin, pairing, 1, 290, last: 310).body
      == note_json("matched", [(1, 591, 600), (1, 0, 10)])
    expect to_export(admin, pairing, 1, 0, last: 600).body
      == note_json("matched", [(1, 301, 600), (1, 0, 300)])
  })
}

test "a note goes by the aligned times, and is split where an episode ends" {
  with_server(() => {
    (admin, ann) = (log_in("admin"), sign_up("ann"))
    pairing = create_pairing(admin, original: [601], export: [300, 301], tolerance: 1)
    find_all(ann, pairing, [(0, 0)])
    find_all(ann, pairing, [(300, 1), (600, 300)], episode: 2)
    expect queue_of(ann, pairing) == [(150, "cut")]
    expect to_export(admin, pairing, 1, 290, last: 310).body == note_json("uncertain", [(2, 0, 10)])

    add_moments(admin, pairing, [299])
    find_all(ann, pairing, [(299, 0)], episode: 2)
    expect admin.get("{pairing}/moments").json_at("moments.1.aligned") == position(1, 299)
    expect queue_of(ann, pairing) == []
    expect to_export(admin, pairing, 1, 290, last: 310).body
      == note_json("matched", [(1, 290, 299), (2, 0, 10)])
    expect to_original(admin, pairing, 2, 0, last: 10).body == note_json("matched", [(1, 300, 310)])
  })
}

test "a note that reaches into an unresolved gap is uncertain, and has the places that are known" {
  with_server(() => {
    admin = log_in("admin")
    pairing = cut_and_split(admin, sign_up("ann"))
    add_moments(admin, pairing, [200])  // This opens 151 to 299.
    expect to_export(admin, pairing, 1, 160, last: 170).body == `{"status":"uncertain","places":[]}`
    expect to_export(admin, pairing, 1, 90, last: 150).body == note_json("trimmed", [(1, 120, 130)])
    expect to_export(admin, pairing, 1, 90, last: 151).body
      == note_json("uncertain", [(1, 120, 130)])
    expect to_export(admin, pairing, 1, 150, last: 310).body
      == note_json("uncertain", [(1, 130, 130), (1, 280, 290)])
    expect to_original(admin, pairing, 1, 270, last: 290).body
      == note_json("uncertain", [(1, 300, 310)])
  })
}

test "a note ends at or after its start, inside its episode, and only an editor moves it" {
  with_server(() => {
    (admin, ann) = (log_in("admin"), sign_up("ann"))
    pairing = cut_and_split(admin, ann)
    for route in ["{pairing}/to-export", "{pairing}/to-original"] {
      for last in ["9", "-1", "x", "10.5", ""] {
        refused = admin.get("{route}?episode=1&second=10&last={last}")
        expect refused.status() == 400 and refused.text_at("error") != "no_such_time"
      }

      expect convert(ann, route, 1, 10, last: 60).status() == 403
    }

    for refused in [
      to_export(admin, pairing, 1, 10, last: 601),
      to_export(admin, pairing, 1, 10, last: Int.max_value()),
      to_export(admin, pairing, 1, -1, last: 10),
      to_export(admin, pairing, 2, 0, last: 10),
      to_original(admin, pairing, 1, 290, last: 300),
    ] {
      expect refused.status() == 400 and refused.text_at("error") == "no_such_time"
    }

    expect to_export(admin, "/pairings/unknown", 1, 10, last: 60).status() == 404
  })
}
