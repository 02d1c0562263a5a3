// The admin's routes for choosing who is a catalog editor.
import error
import server/http { Request, Response, Staff }
import server/members
import server/saved_state { Tx }
import server/verbs { Verbs }
import ./state { admin_role, database, editor_role, viewer_role }

pub fn add_routes(edit router: http.Router<Text>) {
  router.write("PUT /editors/:name", appoint)
  router.write("DELETE /editors/:name", dismiss)
}

fn appoint(caller: Staff<Text>, request: Request, name: Str) -> Response {
  set_role(caller, request, name, editor_role)
}

fn dismiss(caller: Staff<Text>, request: Request, name: Str) -> Response {
  set_role(caller, request, name, viewer_role)
}

fn set_role(caller: Staff<Text>, request: Request, name: Str, role: Int) -> Response {
  if caller.role < admin_role { fail error.forbidden("only the admin chooses editors") }

  database.write(request, caller, (_, tx) => {
    member = error.found(member_named(tx, name))
    members.set_role(edit tx, member.id, role, members.as_staff(caller), database)
    http.empty(204)
  })
}

// The library ignores case by English rules, so by itself it would take Ilgın for ilgın. Its
// `by_name` also passes over an email address that isn't confirmed, and this service confirms none.
fn member_named(tx: Tx, name: Str) -> members.Member? {
  member = try tx.members.any_by_name(name)
  if member.name == name { member } else { none }
}
