// Who is calling, and which rows they may reach. A statement takes each table from one of these
// functions, so a handler can't reach a table without the right kind of caller.

import json { Json }
import server/auth
import server/http
import server/members_sql

// ## Callers

// In order of rank, since the library knows a role by its number. Each includes those before it.
pub type Role = operator | engineer | admin
pub Role is Json

pub const accounts = members_sql.Accounts {}

pub fn sign_in(request: http.SignInRequest) -> auth.SignIn<Text> {
  members_sql.identify_caller(request, accounts)
}
