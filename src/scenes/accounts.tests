// Joining, signing in and leaving.
import tasks
import server/scenarios { anonymous, as_user, day, kill, move_clock, start, wait }
import ../main { with_server }
import ./requests {
  choose_editor, claim_next, create_pairing, ezel, leave, log_in, position, send_answer,
  send_credentials, sign_up,
}
import ./setups { cut_at_break }

with scenarios

test "a viewer can join and log in with a form as well as JSON" {
  with_server(() => {
    for route in ["/join", "/login"] {
      reply = anonymous().post(route, "name=ann&password=ann+password", :form)
      expect as_user("ann").with_login(reply).get("/pairings").status() == 200
    }
  })
}

test "logging out ends one session, and leaves the viewer's claim and other sessions" {
  with_server(() => {
    pairing = create_pairing(log_in("admin"), original: [601], export: [601])
    (ann, bo) = (sign_up("ann"), sign_up("bo"))
    expect claim_next(ann, pairing) == position(1, 0)
    ann_elsewhere = log_in("ann")
    expect ann.post("/logout", "").status() == 204
    expect ann.get("/pairings").status() == 401

    refused = bo.put("{pairing}/claim", position(1, 0))
    expect refused.status() == 409 and refused.text_at("error") == "claimed"
    receipt = send_answer(ann_elsewhere, pairing, position(1, 0), position(1, 0))
    expect receipt.text_at("standing") == "accepted"
  })
}

test "a day after signing in, deleting the account needs its password" {
  with_server(() => {
    ann = sign_up("ann")
    wait(day)
    expect ann.delete("/me").status() == 403
    expect leave(ann).status() == 204
  })
}

test "a session needs the right password to delete the account, however new it is" {
  with_server(() => {
    (pairing, ann) = (create_pairing(log_in("admin")), sign_up("ann"))
    moment = claim_next(ann, pairing)
    move_clock(each(0s, 9m, 11m, -1m))
    for body in ["", `{}`, `{"password":""}`, `{"password":"admin password"}`] {
      refused = ann.call("DELETE", "/me", body)
      expect refused.status() == 403 and refused.text_at("error") == "bad_password"
    }

    expect send_answer(ann, pairing, moment, none).status() == 201
    expect leave(ann).status() == 204
  })
}

test "the only admin is refused for a wrong password first, even just after logging in" {
  with_server(() => {
    admin = log_in("admin")
    expect leave(admin, password_of: "nobody").status() == 403
    expect leave(admin).status() == 409
  })
}

test "the only admin can't delete their account, and everyone else can" {
  with_server(() => {
    (admin, bo) = (log_in("admin"), sign_up("bo"))
    pairing = create_pairing(admin)
    moment = claim_next(admin, pairing)
    expect admin.delete("/me").status() == 403
    refused = leave(admin)
    expect refused.status() == 409 and refused.text_at("error") == "only_admin"

    // An editor is no substitute for the admin.
    expect choose_editor(admin, "PUT", "bo") == 204
    wait(20m)
    expect leave(admin, password_of: "nobody").status() == 403
    expect leave(admin).status() == 409
    expect send_answer(admin, pairing, moment, none).status() == 201

    expect leave(bo).status() == 204
    expect bo.get("/pairings").status() == 401
  })
}

test "when both admins leave at the same time, one has to stay" {
  with_server(() => {
    kill()
    start(["ADMIN_NAME=ada", "ADMIN_PASSWORD=ada password"])
    admins = [log_in("admin"), log_in("ada")]
    statuses = simulate(only: [], () => tasks.map_index(2, i => leave(admins[i]).status()))
    expect statuses.sorted() == [204, 409]
    for i, admin in admins {
      expect admin.post("/pairings", ezel).status() == if statuses[i] == 409 { 201 } else { 401 }
    }
  })
}

test "a leaked admin password works until a new admin is added and the old one leaves" {
  with_server(() => {
    (admin, leaked, eda, ann) = (log_in("admin"), log_in("admin"), sign_up("eda"), sign_up("ann"))
    pairing = cut_at_break(admin, ann)
    expect choose_editor(admin, "PUT", "eda") == 204
    map = admin.get("{pairing}/map").body

    // A new password alone changes nothing, and nor does a name that's taken.
    for name in ["admin", "ann"] {
      kill()
      start(["ADMIN_NAME={name}", "ADMIN_PASSWORD=chief password"])
      expect send_credentials("/login", name).status() == 200
      expect send_credentials("/login", name, password_of: "chief").status() == 401
      expect leave(admin).status() == 409
    }

    kill()
    start(["ADMIN_NAME=chief", "ADMIN_PASSWORD=chief password"])
    expect leave(admin).status() == 204
    expect send_credentials("/login", "admin").status() == 401
    expect leaked.get("/pairings").status() == 401
    expect choose_editor(log_in("chief"), "PUT", "ann") == 204
    for editor in [eda, ann] { expect editor.get("{pairing}/map").body == map }
  })
}
