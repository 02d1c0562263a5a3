// A pairing at its limit of 100,000 moments.
import tasks
import server/scenarios { move_clock }
import ../examples { found }
import ../main { saved_pairing, version_of, with_saved_pairing }
import ../version { Second }
import ./requests {
  add_moments, answer, claim_next, log_in, position, queue_of, send_answer, sign_up,
}

with scenarios

// Runs the scene with a saved pairing that has room for this many more moments, and two cuts in its
// queue, at seconds 150 and 450.
fn with_room_for(room: Int, claimed: Second? = none, scene: fn()) {
  rest = List.filled_by(100_000 - room - 2, i => found(600 + i, 580 + i))
  marks = [found(0, 0), found(300, 290)] + rest
  with_saved_pairing(marks, version_of(580 + rest.size), claimed, scene)
}

test "a full pairing hands out no question that needs a new moment" {
  with_room_for(0, () => {
    (admin, bo) = (log_in("admin"), sign_up("bo"))
    expect bo.post("{saved_pairing}/claim", "").status() == 204
    expect bo.put("{saved_pairing}/claim", position(1, 150)).status() == 409
    expect queue_of(bo, saved_pairing) == [(150, "cut"), (450, "cut")]

    // The moments that it has can still be reopened, claimed and answered.
    add_moments(admin, saved_pairing, [600])
    expect claim_next(bo, saved_pairing) == position(1, 600)
    expect answer(bo, saved_pairing, 600, position(1, 580)) == "accepted"
  })
}

test "a live claim keeps the last moment's room for its answer" {
  with_room_for(1, () => {
    (admin, bo, cem) = (log_in("admin"), sign_up("bo"), sign_up("cem"))
    moment = position(1, 150)
    expect claim_next(bo, saved_pairing) == moment
    expect cem.post("{saved_pairing}/claim", "").status() == 204
    expect cem.put("{saved_pairing}/claim", position(1, 450)).status() == 409
    expect admin.post("{saved_pairing}/questions", position(1, 7)).status() == 409

    expect claim_next(bo, saved_pairing) == moment
    expect bo.put("{saved_pairing}/claim", moment).status() == 200
    expect send_answer(bo, saved_pairing, moment, position(1, 150)).status() == 201
  })
}

test "viewers and an editor who go for the last room at the same time don't all get it" {
  with_room_for(1, () => {
    (admin, bo, cem) = (log_in("admin"), sign_up("bo"), sign_up("cem"))
    statuses = tasks.map_index(3, i => match i {
      0 => bo.put("{saved_pairing}/claim", position(1, 150)).status()
      1 => cem.put("{saved_pairing}/claim", position(1, 450)).status()
      else => admin.post("{saved_pairing}/questions", position(1, 7)).status()
    })

    expect [[200, 409, 409], [409, 200, 409], [409, 409, 204]].any(it => it == statuses)
  })
}

test "a claim's room goes with it when it's moved, given up or added by an editor" {
  with_room_for(1, () => {
    (admin, bo, cem) = (log_in("admin"), sign_up("bo"), sign_up("cem"))
    expect claim_next(bo, saved_pairing) == position(1, 150)
    expect bo.put("{saved_pairing}/claim", position(1, 450)).status() == 200
    expect bo.delete("{saved_pairing}/claim").status() == 204

    moment = claim_next(cem, saved_pairing)
    expect moment == position(1, 150)
    add_moments(admin, saved_pairing, [150])
    expect send_answer(cem, saved_pairing, moment, none).status() == 201
  })
}

test "an expired claim loses its room for good, even if the clock is set back" {
  with_room_for(1, () => {
    (admin, bo, cem) = (log_in("admin"), sign_up("bo"), sign_up("cem"))
    moment = claim_next(bo, saved_pairing)
    move_clock(31m)
    other = position(1, 450)
    if each(true, false) { add_moments(admin, saved_pairing, [450]) }
    expect cem.put("{saved_pairing}/claim", other).status() == 200

    move_clock(-31m)
    expect send_answer(bo, saved_pairing, moment, none).text_at("error") == "not_claimed"
    expect bo.post("{saved_pairing}/claim", "").status() == 204
    expect send_answer(cem, saved_pairing, other, none).status() == 201
  })
}

test "a claim that an older build gave with no room for its answer isn't renewed" {
  with_room_for(0, claimed: 150, () => {
    (admin, moment) = (log_in("admin"), position(1, 150))
    for refused in [
      send_answer(admin, saved_pairing, moment, none),
      admin.put("{saved_pairing}/claim", moment),
    ] {
      expect refused.status() == 409
      expect refused.text_at("message") == "This pairing has too many moments."
    }

    expect admin.post("{saved_pairing}/claim", "").status() == 204
  })
}
