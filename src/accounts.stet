// The routes for people's accounts.
import error
import json { Json }
import server/account { Password }
import server/db { Tx }
import server/http { Anyone, NoLimit, Request, Response, SignedIn, Staff }
import server/idempotency_sql
import server/members
import server/members_sql
import server/verbs { Verbs }
import ./access { Role, accounts }

pub fn add_routes(edit router: http.Router<Text>) {
  router.with(members.slow, group => {
    group.write("POST /login", log_in)
    group.write("POST /password", change_password)
    group.write("POST /people", add_person)
  })

  router.write("POST /logout", log_out)
  router.read("GET /people", list_people)
  router.change("DELETE /people/:id", remove_person)
}

data Person is Json { id: Text, name: Text, role: Role }

fn Person.of(member: members.Member) -> Person {
  role = Role.all.get(member.role) else panic("a member's role was set from a Role")
  Person { id: member.id, name: member.name, role }
}

// The library slows down guesses, and adds the session's token to the reply.
fn log_in(_: Anyone<NoLimit>, request: Request) -> Response {
  members.log_in(request, members.login_in(request, "name"), accounts, (_, member) => {
    http.json(200, json.encode(Person.of(member)))
  })
}

fn log_out(caller: SignedIn<Text>, request: Request) -> Response {
  members.log_out(request, caller, accounts)
}

data PasswordChange is Json { password: Password, new_password: Password }

// This ends the caller's sessions, and the reply has a new one.
fn change_password(caller: SignedIn<Text>, request: Request, change: PasswordChange) -> Response {
  members.new_password(
    request,
    caller,
    change.password,
    change.new_password,
    accounts,
    (_, member) => { http.json(200, json.encode(Person.of(member))) },
  )
}

data NewPerson is Json { name: Text, password: Text, role: Role }

fn add_person(admin: Staff<Text>, request: Request, new: NewPerson) -> Response {
  // An admin can only remove those of a lower rank, so a second one would be here for good.
  error.check(new.role != :admin, "the role must be operator or engineer")
  hash = members.hash_password(new.password, accounts)
  idempotency_sql.write(request, http.caller_of_staff(admin), tx => {
    member = members.add_account(edit tx, new.name, hash, accounts)
    members.set_role(edit tx, member.id, Int(new.role), members.as_staff(admin), accounts)
    http.json(201, json.encode(Person { id: member.id, name: member.name, role: new.role }))
  })
}

data People is Json { items: List<Person> }

fn list_people(_: Staff<Text>) -> People {
  People { items: members_sql.list().items.map(Person.of) }
}

fn remove_person(admin: Staff<Text>, edit tx: Tx, id: Str) {
  members.remove_account(edit tx, id, members.as_staff(admin), accounts)
}
