// The lab's staff, their roles and their tokens.
import codec
import error
import json { Json }
import server/auth
import server/http { Created, Reply, Request, Response, SignedIn, Staff }
import server/verbs { Verbs }
import ./no_body
import ./paging { Listing, Wanted }
import ./records { Name, Person, Roles }
import ./staff_history { Given, StaffEvent }
import ./state { database, manager }

pub fn add_routes(edit router: http.Router<Text>) {
  router.write("POST /staff", enroll)
  router.read("GET /staff", list)
  router.write("PUT /staff/:name/roles", set_roles)
  router.write("POST /staff/:name/token", replace_token)
  router.write("DELETE /staff/:name/token", revoke_token)
  router.read("GET /staff/:name/history", show_history)
}

data PersonView is Json { name: Text, roles: Roles, active: Bool }

fn view(name: Str, person: Person) -> PersonView {
  PersonView { name, roles: person.roles, active: person.token_hash is not none }
}

data NewPerson is Json { name: Name, roles: Roles }

fn enroll(caller: Staff<Text>, request: Request, new: NewPerson) -> Response {
  token = auth.new_token()
  database.write(request, caller, (state, tx) => {
    if new.name == manager or state.people.has(new.name) {
      fail error.conflict("someone already has that name", code: "name_taken")
    }

    person = Person { roles: new.roles, token_hash: codec.hex(token.hash) }
    state.people.insert(new.name, person)
    staff_history.record(edit state, edit tx, new.name, :enrolled(Given { roles: new.roles }))
    Created(view(new.name, person)).respond().with_token("token", token)
  })
}

fn list(_: SignedIn<Text>, request: Request, wanted: Wanted) -> Listing<PersonView> {
  database.read(request, state => {
    paging.listing(state.people.all().page(wanted.from, wanted.limit, view))
  })
}

data NewRoles is Json { roles: Roles }

fn set_roles(caller: Staff<Text>, request: Request, name: Str, new: NewRoles) -> Response {
  database.write(request, caller, (state, tx) => {
    person = Person { ..error.found(state.people.get(name)), roles: new.roles }
    state.people.put(name, person)
    staff_history.record(edit state, edit tx, name, :roles_changed(Given { roles: new.roles }))
    tx.withhold_stored_responses(name)  // They may show what the new roles can't see.
    http.json_of(200, view(name, person))
  })
}

fn replace_token(
  caller: Staff<Text>,
  request: Request,
  name: Str,
  body: http.TextBody,
) -> Response {
  no_body.check(body)
  token = auth.new_token()
  database.write(request, caller, (state, tx) => {
    person = Person { ..error.found(state.people.get(name)), token_hash: codec.hex(token.hash) }
    state.people.put(name, person)
    staff_history.record(edit state, edit tx, name, :token_replaced)
    Created(view(name, person)).respond().with_token("token", token)
  })
}

fn revoke_token(caller: Staff<Text>, request: Request, name: Str, body: http.TextBody) -> Response {
  no_body.check(body)
  database.write(request, caller, (state, tx) => {
    state.people.put(name, Person { ..error.found(state.people.get(name)), token_hash: none })
    staff_history.record(edit state, edit tx, name, :token_revoked)
    http.empty(204)
  })
}

fn show_history(
  _: SignedIn<Text>,
  request: Request,
  name: Str,
  wanted: Wanted,
) -> Listing<StaffEvent> {
  database.read(request, state => {
    if not state.people.has(name) { fail error.not_found() }
    staff_history.of(state, name, wanted)
  })
}
