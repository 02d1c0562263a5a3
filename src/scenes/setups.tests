// Pairings that the scenes of several subjects start from.
import server/scenarios { TestClient }
import ./requests { answer, create_pairing, find_all, position, send_answer }

// Ezel's export opens with 20 seconds of titles, and leaves out seconds 400 to 519. The second
// viewer confirms each of those.
pub fn finish_ezel(viewer: TestClient, second_viewer: TestClient, pairing: Str) {
  loop {
    claimed = viewer.post("{pairing}/claim", "")
    if claimed.status() == 204 { return }

    at = claimed.int_at("question.original.second")
    if 400 <= at < 520 {
      expect send_answer(viewer, pairing, position(1, at), none).text_at("standing") == "disputed"
      expect answer(second_viewer, pairing, at, none) == "confirmed"
      continue
    }

    second = if at < 400 { at + 20 } else { at - 100 }
    export = position(second / 250 + 1, second % 250)
    expect send_answer(viewer, pairing, position(1, at), export).text_at("standing") == "accepted"
  }
}

// A pairing of one episode each, in which Ann's answer for second 600 is held.
pub fn start_dispute(admin: TestClient, ann: TestClient, held: Int? = 50) -> Text {
  pairing = create_pairing(admin, original: [601], export: [1000])
  find_all(ann, pairing, [(0, 100), (300, 400)])
  expect answer(ann, pairing, 600, held.map(found => position(1, found))) == "disputed"
  pairing
}

// Bo and Cem agree on second 600, against Ann.
pub fn outvote_ann(pairing: Str, bo: TestClient, cem: TestClient) {
  expect answer(bo, pairing, 600, position(1, 700)) == "disputed"
  expect answer(cem, pairing, 600, position(1, 700)) == "confirmed"
}

// A pairing with a tolerance of 1, whose shift is 100. Two of Ann's three answers are a second off.
pub fn slip_twice(admin: TestClient, ann: TestClient) -> Text {
  pairing = create_pairing(admin, original: [601], export: [1000], tolerance: 1)
  find_all(ann, pairing, [(0, 101), (300, 399), (600, 700)])
  pairing
}

// The export cuts seconds 390 to 464, and has just as many of credits and titles in their place. So
// all of Ann's answers have the same shift.
pub fn cut_at_break(admin: TestClient, ann: TestClient) -> Text {
  pairing = create_pairing(admin, original: [900], export: [420, 480])
  find_all(ann, pairing, [(0, 0), (300, 300)])
  find_all(ann, pairing, [(600, 180), (899, 479)], episode: 2)
  pairing
}
