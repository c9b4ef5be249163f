// Accounts for teachers and classroom applications. Nobody can sign up: the first admin comes from
// the settings, and adds the rest.
import error
import json { Json }
import server/account { Password }
import server/http { Anyone, NoLimit, Request, Response, SignedIn }
import server/members
import server/verbs { Verbs }
import ./access { Admin, Role }
import ./state { database }

// This many lets a room of 33 computers share an account, and sign in on each of a token's 30 days.
pub const max_tokens = 1_000

pub fn add_routes(edit router: http.Router<Text>) {
  router.write("POST /logout", log_out)
  router.read("GET /accounts", list)
  router.write("DELETE /accounts/:id", remove)

  // These hash a password, so they get a longer time limit.
  router.with(members.slow, group => {
    group.write("POST /login", log_in)
    group.write("POST /password", change_password)
    group.write("POST /accounts", create)
  })
}

data AccountReply is Json { id: Text, name: Text, role: Role }

fn reply_for(member: members.Member) -> AccountReply {
  AccountReply { id: member.id, name: member.name, role: access.role_of(member.role) }
}

// server/members limits this itself, and adds the token to the response.
fn log_in(_: Anyone<NoLimit>, request: Request) -> Response {
  login = members.login_in(request, "name")
  members.log_in(request, login, database, (_, member) => http.json_of(200, reply_for(member)))
}

fn log_out(caller: SignedIn<Text>, request: Request) -> Response {
  members.log_out(request, caller, database)
}

data PasswordChange is Json { password: Password, new_password: Password }

// This ends the caller's sessions, and responds with a new token.
fn change_password(caller: SignedIn<Text>, request: Request, change: PasswordChange) -> Response {
  members.new_password(
    request,
    caller,
    change.password,
    change.new_password,
    database,
    (_, member) => { http.json_of(200, reply_for(member)) },
  )
}

data NewAccount is Json { name: Text, password: Text, role: Role }

fn create(admin: Admin, request: Request, new: NewAccount) -> Response {
  // One admin can't remove another, so a stolen session mustn't be able to add one.
  error.check(new.role is not :admin, "The role has to be teacher or classroom.")
  password = members.hash_password(new.password, database)
  database.write(request, admin, (_, tx) => {
    member = members.add_account(edit tx, new.name, password, database)
    members.set_role(edit tx, member.id, new.role.rank, members.as_staff(admin), database)
    http.json_of(201, AccountReply { id: member.id, name: member.name, role: new.role })
  })
}

data AccountsReply is Json { accounts: List<AccountReply> }

fn list(_: Admin) -> AccountsReply {
  AccountsReply { accounts: database.members().list().items.map(member => reply_for(member)) }
}

fn remove(admin: Admin, request: Request, id: Str) -> Response {
  database.write(request, admin, (_, tx) => {
    members.remove_account(edit tx, id, members.as_staff(admin), database)
    http.empty(204)
  })
}
