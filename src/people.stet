// The accounts of engineers and admins. Nobody signs up: an admin adds each person.
import error
import json { Json }
import server/account
import server/db { Tx }
import server/http { Anyone, NoLimit, Request, Response, SignedIn, Staff }
import server/members
import server/members_sql
import server/verbs { Verbs }
import ./access { Role, accounts }

pub fn add_routes(edit router: http.Router<Text>) {
  router.write("POST /logout", log_out)
  router.read("GET /people", list_people)
  router.change("PATCH /people/:id", change_rights)

  // These hash a password, so they get a longer time limit.
  router.with(members.slow, group => {
    group.write("POST /login", log_in)
    group.write("PUT /password", change_own_password)
    group.change_after("POST /people", hash_first_password, add_person)
  })
}

// server/members slows down a guesser by itself.
fn log_in(_: Anyone<NoLimit>, request: Request) -> Response {
  members.log_in_by_name(request, accounts)
}

fn log_out(caller: SignedIn<Text>, request: Request) -> Response {
  members.log_out(request, caller, accounts)
}

data PasswordChange is Json { password: account.Password, new_password: account.Password }

// All of the caller's sessions end, and the reply has the token of a new one.
fn change_own_password(caller: SignedIn<Text>, request: Request, form: PasswordChange) -> Response {
  members.new_password(request, caller, form.password, form.new_password, accounts, (_, _) => {
    http.json(200, "\{}")
  })
}

data Person is Json { id: Text, name: Text, role: Role, disabled: Bool }
data People is Json { items: List<Person> }

fn list_people(_: Staff<Text>) -> People {
  items = members_sql.list().items.map(member => {
    role = Role.all.get(member.role) else panic("an account's role is one of Role's")
    Person { id: member.id, name: member.name, role, disabled: member.disabled }
  })

  People { items }
}

data NewPerson is Json { name: Text, role: Role, password: Text }
data HashedPerson { name: Text, role: Role, hash: members.PasswordHash }

// Hashing is slow, so it's done before the transaction begins.
fn hash_first_password(_: Staff<Text>, take _key: http.CallKey, new: NewPerson) -> HashedPerson {
  hash = members.hash_password(new.password, accounts)
  HashedPerson { name: new.name, role: new.role, hash }
}

fn add_person(admin: Staff<Text>, edit tx: Tx, new: HashedPerson) -> Response {
  added = members.add_account(edit tx, new.name, new.hash, accounts)
  members.set_role(edit tx, added.id, Int(new.role), members.as_staff(admin), accounts)
  person = Person { id: added.id, name: added.name, role: new.role, disabled: false }
  http.json(201, json.encode(person))
}

data Rights is Json { role: Role? = none, disabled: Bool? = none }

// An account is disabled and never deleted, so the ledger can always say who published a version.
fn change_rights(admin: Staff<Text>, edit tx: Tx, id: Str, rights: Rights) {
  // An admin may change another, or one who had left would keep their rights for good. Nobody may
  // change themselves, so there's always an admin left.
  if id == admin.id {
    fail error.forbidden("ask another admin to change your rights")
  }

  permission = members.allowed_by_app()
  if rights.disabled is some(disabled) {
    if disabled {
      members.disable(edit tx, id, permission, accounts)
    } else {
      members.enable(edit tx, id, permission, accounts)
    }
  }

  if rights.role is some(role) {
    members.set_role(edit tx, id, Int(role), permission, accounts)
  }
}
