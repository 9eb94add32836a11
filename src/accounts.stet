// Staff accounts. Nobody signs up: an admin adds each person, in one role.
import error
import json { Json }
import server/account
import server/http { Anyone, Created, NoLimit, Reply, Request, Response, SignedIn, Staff }
import server/members
import server/verbs { Verbs }
import ./access { Role }
import ./queries
import ./state { database }

pub fn add_routes(edit router: http.Router<Text>) {
  router.write("POST /logout", log_out)
  router.read("GET /staff", list)
  router.write("DELETE /staff/:id", disable)

  // These hash a password, so they get a longer time limit.
  router.with(members.slow, group => {
    group.write("POST /login", log_in)
    group.write("POST /password", change_password)
    group.write("POST /staff", add)
  })
}

// server/members limits the rate of logins itself.
fn log_in(_: Anyone<NoLimit>, request: Request) -> Response {
  members.log_in_by_name(request, database)
}

fn log_out(caller: SignedIn<Text>, request: Request) -> Response {
  members.log_out(request, caller, database)
}

data PasswordChange is Json { old_password: account.Password, new_password: account.Password }

fn change_password(caller: SignedIn<Text>, request: Request, change: PasswordChange) -> Response {
  PasswordChange { old_password, new_password } = change
  members.new_password(request, caller, old_password, new_password, database, (_, _) => {
    http.json(200, "\{}")
  })
}

data NewPerson is Json { name: Text, password: Text, role: Role }
data Person is Json { id: Text, name: Text, role: Role, disabled: Bool = false }
data People is Json { staff: List<Person> }

fn add(admin: Staff<Text>, request: Request, new: NewPerson) -> Response {
  password = members.hash_password(new.password, database)
  database.write(request, admin, (_, tx) => {
    member = members.add_account(edit tx, new.name, password, database)
    members.set_role(edit tx, member.id, new.role.number, members.as_staff(admin), database)
    Created(Person { id: member.id, name: member.name, role: new.role }).respond()
  })
}

fn list(_: Staff<Text>, request: Request) -> People {
  queries.allow_only(request, [])
  staff = database.members().list().items.map(member => {
    role = access.role_numbered(member.role) else panic("every account is given a role")
    Person { id: member.id, name: member.name, role, disabled: member.disabled }
  })

  People { staff }
}

// The account is kept, so that nobody else can take the name that's on its log entries. An admin
// may disable another admin, but not themselves, so one is always left.
fn disable(admin: Staff<Text>, request: Request, id: Str) -> Response {
  database.write(request, admin, (_, tx) => {
    if id == tx.user_id {
      fail error.forbidden("you can't disable your own account", code: "own_account")
    }

    members.disable(edit tx, id, members.allowed_by_app(), database)
    http.empty(204)
  })
}
