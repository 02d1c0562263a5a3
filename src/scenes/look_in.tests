// Where a question says to look, and what becomes of a gap whose neighbors meet or cross.
import server/scenarios { TestClient }
import ../main { with_server }
import ./requests {
  add_moments, answer, create_pairing, find_all, log_in, look_in, position, queue_of, sign_up,
  to_export, to_original,
}
import ./setups { start_dispute }

with scenarios

test "a second viewer looks between the neighbors, or anywhere if those are out of order" {
  with_server(() => {
    bo = sign_up("bo")
    pairing = start_dispute(log_in("admin"), sign_up("ann"))
    expect queue_of(bo, pairing) == [(600, "second_opinion")]
    expect look_in(bo.get("{pairing}/questions")) == "1:401 to 1:999"
    expect answer(bo, pairing, 600, position(1, 50)) == "confirmed"
    expect queue_of(bo, pairing) == [(300, "second_opinion")]
    expect look_in(bo.get("{pairing}/questions")) == "1:0 to 1:999"
  })
}

test "where neighbors are a second apart, viewers look at both of them" {
  with_server(() => {
    (admin, ann) = (log_in("admin"), sign_up("ann"))
    pairing = create_pairing(admin, original: [601], export: [1000])
    find_all(ann, pairing, [(0, 100), (300, 400), (600, 401)])
    expect queue_of(ann, pairing) == [(450, "cut")]
    expect look_in(ann.get("{pairing}/questions")) == "1:400 to 1:401"
    for _ in 0..2 {
      expect look_in(ann.put("{pairing}/claim", position(1, 450))) == "1:400 to 1:401"
    }

    expect to_export(admin, pairing, 1, 300).json_at("maps_to") == position(1, 400)
    expect to_export(admin, pairing, 1, 450).text_at("status") == "uncertain"
    expect to_original(admin, pairing, 1, 400).json_at("maps_to") == position(1, 300)
  })
}

test "neighbors meet across the export's episodes" {
  with_server(() => {
    (admin, ann) = (log_in("admin"), sign_up("ann"))
    pairing = create_pairing(admin, original: [601], export: [401, 599])
    find_all(ann, pairing, [(0, 100), (300, 400)])
    expect answer(ann, pairing, 600, position(2, 0)) == "accepted"
    expect queue_of(ann, pairing) == [(450, "cut")]
    expect look_in(ann.get("{pairing}/questions")) == "1:400 to 2:0"
  })
}

test "beyond a neighbor at either end of the export, viewers look at that second" {
  with_server(() => {
    (export, before, after) =
      each((0, "1:0 to 1:0", "1:1 to 1:999"), (999, "1:0 to 1:998", "1:999 to 1:999"))

    (admin, ann) = (log_in("admin"), sign_up("ann"))
    pairing = create_pairing(admin, original: [601], export: [1000])
    find_all(ann, pairing, [(300, export)])
    expect queue_of(ann, pairing) == [(0, "sample"), (600, "sample")]
    expect look_in(ann.get("{pairing}/questions")) == before
    expect look_in(ann.put("{pairing}/claim", position(1, 600))) == after
  })
}

test "neighbors that cross by under four times the tolerance meet, and others don't" {
  with_server(() => {
    (tolerance, crossing, hint, titles) = each(
      (1, 397, "1:397 to 1:400", "added"),
      (1, 396, "1:0 to 1:999", "uncertain"),
      (0, 400, "1:0 to 1:999", "uncertain"),
    )

    (admin, ann) = (log_in("admin"), sign_up("ann"))
    pairing = create_pairing(admin, original: [601], export: [1000], tolerance: tolerance)
    find_all(ann, pairing, [(0, 100), (300, 400)])
    expect answer(ann, pairing, 600, position(1, crossing)) == "disputed"
    expect answer(sign_up("bo"), pairing, 600, position(1, crossing)) == "confirmed"
    expect answer(sign_up("cem"), pairing, 300, position(1, 400)) == "confirmed"

    expect queue_of(ann, pairing) == [(450, "cut")]
    expect look_in(ann.get("{pairing}/questions")) == hint
    expect to_original(admin, pairing, 1, 50).text_at("status") == titles
  })
}

// A pairing with a tolerance of 1. Ann finds seconds 300 and 310 in order, at 400 and 401, and both
// are aligned to 401.
fn overlap_two_runs(admin: TestClient, ann: TestClient) -> Text {
  pairing = create_pairing(admin, original: [601], export: [1000], tolerance: 1)
  add_moments(admin, pairing, [200, 310])
  find_all(ann, pairing, [(0, 101), (200, 301), (300, 400), (310, 401), (600, 691)])
  pairing
}

test "a second where two runs overlap is uncertain in both versions" {
  with_server(() => {
    (admin, ann) = (log_in("admin"), sign_up("ann"))
    pairing = overlap_two_runs(admin, ann)
    expect to_export(admin, pairing, 1, 299).json_at("maps_to") == position(1, 400)
    expect to_export(admin, pairing, 1, 311).json_at("maps_to") == position(1, 402)
    for second in [300, 310] {
      expect to_export(admin, pairing, 1, second).text_at("status") == "uncertain"
    }

    expect to_original(admin, pairing, 1, 401).text_at("status") == "uncertain"
    expect queue_of(ann, pairing) == [(305, "cut")]
  })
}

test "where two runs overlap, viewers look there, and the export's titles stay added" {
  with_server(() => {
    (admin, ann) = (log_in("admin"), sign_up("ann"))
    pairing = overlap_two_runs(admin, ann)
    expect look_in(ann.get("{pairing}/questions")) == "1:401 to 1:401"
    expect to_original(admin, pairing, 1, 50).text_at("status") == "added"
    expect to_export(admin, pairing, 1, 305).text_at("status") == "uncertain"

    // The second claim renews the first.
    for _ in 0..2 {
      expect look_in(ann.put("{pairing}/claim", position(1, 305))) == "1:401 to 1:401"
    }

    expect answer(ann, pairing, 305, each(some(position(1, 900)), none)) == "disputed"
    expect queue_of(ann, pairing) == [(305, "second_opinion")]
    expect look_in(ann.get("{pairing}/questions")) == "1:401 to 1:401"
    expect to_original(admin, pairing, 1, 50).text_at("status") == "added"
  })
}

test "a missing stretch where two runs overlap is removed, and isn't searched" {
  with_server(() => {
    (admin, ann, bo) = (log_in("admin"), sign_up("ann"), sign_up("bo"))
    pairing = create_pairing(admin, original: [601], export: [1000], tolerance: 1)
    add_moments(admin, pairing, [200, 301, 399, 400])
    find_all(ann, pairing, [(0, 101), (200, 301), (300, 400), (400, 401), (600, 601)])
    for second in [301, 399] {
      expect answer(ann, pairing, second, none) == "disputed"
      expect answer(bo, pairing, second, none) == "confirmed"
    }

    expect queue_of(ann, pairing) == []
    expect to_export(admin, pairing, 1, 350).text_at("status") == "removed"
    expect to_original(admin, pairing, 1, 50).text_at("status") == "added"
    for second in [300, 400] {
      expect to_export(admin, pairing, 1, second).text_at("status") == "uncertain"
    }
  })
}
