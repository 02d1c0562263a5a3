// The listed map, single conversions, and the breaks between the export's episodes.
import server/scenarios { TestClient }
import ../examples { found }
import ../main { saved_pairing, with_saved_pairing, with_server }
import ../version { Version }
import ./requests {
  answer, claim_next, convert, create_pairing, expect_listed, find_all, log_in, look_in, note_json,
  position, queue_of, send_answer, sign_up, to_export, to_original,
}
import ./setups { cut_at_break, finish_ezel }

with scenarios

test "times are uncertain until the viewers settle them, and then convert both ways" {
  with_server(() => {
    admin = log_in("admin")
    pairing = create_pairing(admin)
    for route in ["{pairing}/to-export", "{pairing}/to-original"] {
      expect convert(admin, route, 1, 100).body == `{"status":"uncertain"}`
    }

    finish_ezel(sign_up("ann"), admin, pairing)
    expect to_export(admin, pairing, 1, 520).json_at("maps_to") == position(2, 170)
    expect to_original(admin, pairing, 2, 170).json_at("maps_to") == position(1, 520)
    expect to_export(admin, pairing, 1, 519).body == `{"status":"removed"}`
    expect to_original(admin, pairing, 1, 19).body == `{"status":"added"}`
    expect to_export(admin, pairing, 1, 600).status() == 400
    expect to_original(admin, pairing, 1, 250).status() == 400
  })
}

test "the map lists both versions' stretches, episode by episode" {
  with_server(() => {
    admin = log_in("admin")
    pairing = create_pairing(admin)
    expect admin.get("{pairing}/map").json_at("original")
      == `[{"episode":1,"first":0,"last":599,"status":"uncertain"}]`

    finish_ezel(sign_up("ann"), admin, pairing)
    original = [
      `{"episode":1,"first":0,"last":229,"status":"matched","maps_to":{"episode":1,"second":20}}`,
      `{"episode":1,"first":230,"last":399,"status":"matched","maps_to":{"episode":2,"second":0}}`,
      `{"episode":1,"first":400,"last":519,"status":"removed"}`,
      `{"episode":1,"first":520,"last":599,"status":"matched","maps_to":{"episode":2,"second":170}}`,
    ]
    export = [
      `{"episode":1,"first":0,"last":19,"status":"added"}`,
      `{"episode":1,"first":20,"last":249,"status":"matched","maps_to":{"episode":1,"second":0}}`,
      `{"episode":2,"first":0,"last":169,"status":"matched","maps_to":{"episode":1,"second":230}}`,
      `{"episode":2,"first":170,"last":249,"status":"matched","maps_to":{"episode":1,"second":520}}`,
    ]
    map = admin.get("{pairing}/map")
    expect map.json_at("original") == "[{original.join(",")}]"
    expect map.json_at("export") == "[{export.join(",")}]"
  })
}

test "two episodes of the original that became one are listed apart, and a note spans them" {
  with_server(() => {
    (admin, ann) = (log_in("admin"), sign_up("ann"))
    pairing = create_pairing(admin, original: [300, 301], export: [601])
    samples = [position(1, 0), position(1, 299), position(2, 0), position(2, 300)]
    queue = ann.get("{pairing}/questions")
    expect List.filled_by(queue.int_at("open"), i => queue.json_at("questions.{i}.original"))
      == samples

    for i, export in [0, 299, 300, 600] {
      expect claim_next(ann, pairing) == samples[i]
      expect send_answer(ann, pairing, samples[i], position(1, export)).status() == 201
    }

    expect queue_of(ann, pairing) == []
    expect to_original(admin, pairing, 1, 290, last: 310).body
      == note_json("matched", [(1, 290, 299), (2, 0, 10)])
    stretches = [
      `{"episode":1,"first":0,"last":299,"status":"matched","maps_to":{"episode":1,"second":0}}`,
      `{"episode":1,"first":300,"last":600,"status":"matched","maps_to":{"episode":2,"second":0}}`,
    ]
    expect admin.get("{pairing}/map").json_at("export") == "[{stretches.join(",")}]"
  })
}

fn expect_break_is_searched(admin: TestClient, pairing: Str) {
  expect to_export(admin, pairing, 1, 390, last: 464).body == note_json("uncertain", [])
  expect to_original(admin, pairing, 1, 400).text_at("status") == "uncertain"
  expect to_export(admin, pairing, 1, 0, last: 300).body == note_json("matched", [(1, 0, 300)])
  expect to_export(admin, pairing, 1, 600, last: 899).body == note_json("matched", [(2, 180, 479)])

  expect queue_of(admin, pairing) == [(450, "cut")]
  expect look_in(admin.get("{pairing}/questions")) == "1:301 to 2:179"
}

test "a cut that's as long as a break's credits and titles is searched for, and removed" {
  with_server(() => {
    (admin, ann) = (log_in("admin"), sign_up("ann"))
    pairing = cut_at_break(admin, ann)
    expect_break_is_searched(admin, pairing)

    while queue_of(ann, pairing).first() is some((at, _)) {
      if 390 <= at <= 464 {
        expect answer(ann, pairing, at, none) == "disputed"
        expect answer(admin, pairing, at, none) == "confirmed"
      } else {
        find_all(ann, pairing, [(at, at % 420)], episode: at / 420 + 1)
      }
    }

    expect to_export(admin, pairing, 1, 390, last: 464).body == note_json("removed", [])
    expect to_export(admin, pairing, 1, 380, last: 470).body
      == note_json("trimmed", [(1, 380, 389), (2, 45, 50)])
    expect to_original(admin, pairing, 1, 390, last: 419).body == note_json("added", [])
    expect to_original(admin, pairing, 2, 0, last: 44).body == note_json("added", [])
  })
}

test "a match across a break that an older build took on trust is searched too" {
  // These are the answers of `cut_at_break`.
  marks = [found(0, 0), found(300, 300), found(600, 600), found(899, 899)]
  with_saved_pairing(marks, Version { episodes: [420, 480] }, claimed: 450, () => {
    admin = log_in("admin")
    expect_break_is_searched(admin, saved_pairing)
    expect_listed(admin, saved_pairing, 1, "accepted", [300])
    expect send_answer(admin, saved_pairing, position(1, 450), none).status() == 201
  })
}

test "a break with no edit at it is matched once both of its sides are found" {
  with_server(() => {
    (admin, ann) = (log_in("admin"), sign_up("ann"))
    pairing = create_pairing(admin, original: [601], export: [300, 301])
    find_all(ann, pairing, [(0, 0)])
    find_all(ann, pairing, [(300, 0), (600, 300)], episode: 2)
    for second in [150, 225, 263, 282, 291, 296, 298, 299] {
      expect queue_of(ann, pairing) == [(second, "cut")]
      find_all(ann, pairing, [(second, second)])
    }

    expect queue_of(ann, pairing) == []
    expect to_export(admin, pairing, 1, 0, last: 600).body
      == note_json("matched", [(1, 0, 299), (2, 0, 300)])
  })
}

test "both breaks around an export episode of one second are found" {
  with_server(() => {
    (admin, ann) = (log_in("admin"), sign_up("ann"))
    pairing = create_pairing(admin, original: [601], export: [100, 1, 500])
    find_all(ann, pairing, [(0, 0)])
    find_all(ann, pairing, [(300, 199), (600, 499)], episode: 3)
    for second in [150, 75, 113, 94, 104, 99, 102, 101, 100] {
      expect queue_of(ann, pairing) == [(second, "cut")]
      export = match second {
        0..=99 => position(1, second)
        100 => position(2, 0)
        else => position(3, second - 101)
      }

      expect answer(ann, pairing, second, export) == "accepted"
    }

    expect queue_of(ann, pairing) == []
    expect to_export(admin, pairing, 1, 95, last: 105).body
      == note_json("matched", [(1, 95, 99), (2, 0, 0), (3, 0, 4)])
  })
}

test "an answer's side of a break goes by its aligned time" {
  with_server(() => {
    (admin, ann) = (log_in("admin"), sign_up("ann"))
    pairing = create_pairing(admin, original: [601], export: [301, 300], tolerance: 1)
    find_all(ann, pairing, [(0, 0)])
    find_all(ann, pairing, [(300, 0), (600, 299)], episode: 2)
    expect to_export(admin, pairing, 1, 0, last: 300).body == note_json("matched", [(1, 0, 300)])
    expect queue_of(ann, pairing) == [(450, "cut")]
    expect look_in(ann.get("{pairing}/questions")) == "2:0 to 2:298"
  })
}
