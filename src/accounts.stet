// Signing up, logging in and leaving.
import error
import server/account
import server/http { Anyone, NoLimit, Request, Response, SignedIn }
import server/members
import server/saved_state { Tx }
import server/verbs { Verbs }
import ./state { admin_role, database, State }

pub fn add_routes(edit router: http.Router<Text>) {
  router.write("POST /logout", log_out)

  // These hash a password, so they get a longer time limit.
  router.with(members.slow, group => {
    group.write("POST /join", join)
    group.write("POST /login", log_in)
    group.write("DELETE /me", leave)
  })

  members.on_removed(edit router, database, State.remove_member)
}

// server/members limits these two itself.
fn join(_: Anyone<NoLimit>, request: Request) -> Response {
  members.sign_up_by_name(request, database)
}

fn log_in(_: Anyone<NoLimit>, request: Request) -> Response {
  members.log_in_by_name(request, database)
}

fn log_out(caller: SignedIn<Text>, request: Request) -> Response {
  members.log_out(request, caller, database)
}

// A session alone is never enough for this, however new it is.
fn leave(caller: SignedIn<Text>, request: Request) -> Response {
  password = account.password_if_sent(request)
    else fail error.forbidden("the password is wrong", code: "bad_password")
  members.confirm_password(request, caller, password, database)

  // The check is in the same change as the removal, so two admins can't both leave at once.
  database.write(request, caller, (_, tx) => {
    if is_only_admin(tx) {
      fail error.conflict("the only admin can't leave", code: "only_admin")
    }

    members.remove_account(edit tx, copy tx.user_id, members.as_self(), database)
    http.empty(204)
  })
}

fn is_only_admin(tx: Tx) -> Bool {
  tx.role >= admin_role
    and not tx.members.list().items.any(it => it.role >= admin_role and it.id != tx.user_id)
}
