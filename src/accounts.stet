// The routes for people's accounts.
import json { Json }
import server/http { Anyone, NoLimit, Request, Response }
import server/members
import server/verbs { Verbs }
import ./access { Role, accounts }

pub fn add_routes(edit router: http.Router<Text>) {
  router.with(members.slow, group => { group.write("POST /login", log_in) })
}

data Person is Json { id: Text, name: Text, role: Role }

fn Person.of(member: members.Member) -> Person {
  role = Role.all.get(member.role) else panic("a member's role was set from a Role")
  Person { id: member.id, name: member.name, role }
}

// The library slows down guesses, and adds the session's token to the reply.
fn log_in(_: Anyone<NoLimit>, request: Request) -> Response {
  members.log_in(request, members.login_in(request, "name"), accounts, (_, member) => {
    http.json(200, json.encode(Person.of(member)))
  })
}
