// An admin registers each spindle, and gives it a key of its own.
import error
import json { Json }
import sql { Row }
import server/account
import server/api_keys_sql
import server/auth
import server/db { Page, Tx }
import server/http { Created, Request, Response, Staff }
import server/idempotency_sql
import server/members
import server/owned
import server/row_ids { Id }
import server/verbs { Verbs }
import ./access { Engineer, Spindles, accounts }
import ./names { Name }

pub fn add_routes(edit router: http.Router<Text>) {
  router.change("POST /spindles", register)
  router.read("GET /spindles", list_spindles)
  router.with(members.slow, group => group.write("POST /spindles/:spindle/keys", add_key))
  router.read_with_access("GET /spindles/:spindle/keys", list_keys)
  router.change_after("DELETE /spindles/:spindle/keys/:id", find_key, revoke_key)
}

data NewSpindle is Json { name: Name }

// A spindle is never renamed or deleted, so its name is its id.
data Registered is Json, Row { name: Id<Spindles>, registered_at: Moment }

fn register(admin: Staff<Text>, edit tx: Tx, new: NewSpindle) -> Created<Registered> {
  Created(
    tx.execute_one<Registered>("""
      insert into {access.spindles_to_register(admin)} (name) values ({new.name})
      on conflict (name) do nothing returning *
      """)
      else fail error.conflict("a spindle has that name already", code: "name_taken")
  )
}

fn list_spindles(_: Engineer, paging: owned.Wanted<100>) -> Page<Registered> {
  db.page<Registered>(access.spindles(), "name", paging.page())
}

fn find_spindle(name: Name) -> sql.Statement<Text> {
  "select name from {access.spindles()} where name = {name}"
}

data NewKey is Json { password: account.Password, label: Text = "" }

// A key outlasts the session that makes it, so this asks for the admin's password. The spindle's
// other keys go on working, so that it can move to the new one without a gap.
fn add_key(admin: Staff<Text>, request: Request, spindle: Name, new: NewKey) -> Response {
  caller = http.caller_of_staff(admin)
  members.confirm_caller(request, caller, new.password, accounts)
  idempotency_sql.write(request, caller, tx => {
    rights = api_keys_sql.device_key_rights(error.found(tx.one<Text>(find_spindle(spindle))))
    options = api_keys_sql.Options { sessions: accounts.sessions() }
    token = auth.new_prefixed_token("key_")
    key = api_keys_sql.add(edit tx, caller, new.label, token, options, rights)
    http.json(201, json.encode(key)).with_token("key", token)
  })
}

data KeyList is Json { items: List<api_keys_sql.Key> }

fn list_keys(_: Staff<Text>, spindle: Name) -> KeyList {
  KeyList { items: api_keys_sql.list_device_keys(error.found(db.one<Text>(find_spindle(spindle)))) }
}

data KeyOfSpindle { spindle: Text, id: Text }

// A mistyped id gets 404, or the admin would believe that a leaked key had been stopped.
fn find_key(_: Staff<Text>, take _key: http.CallKey, spindle: Name, id: Str) -> KeyOfSpindle {
  if not api_keys_sql.list_device_keys(spindle).any(key => key.id == id) { fail error.not_found() }
  KeyOfSpindle { spindle, id }
}

fn revoke_key(_: Staff<Text>, edit tx: Tx, key: KeyOfSpindle) {
  api_keys_sql.revoke_device_keys(edit tx, key.spindle, key.id)
}
