// Who is calling, and which rows they may reach. A statement takes each table from one of these
// functions, and one that allows writes asks for the caller who may make them.

import error
import json { Json }
import sql
import server/api_keys_sql
import server/auth
import server/db
import server/http
import server/members
import server/members_sql
import server/row_ids
import server/tables
import server/verbs

// ## Callers

// In order of rank: each role may do all that those before it may. An account stores its role's
// position, so reordering these would change people's rights.
pub type Role = quality_engineer | joint_engineer | admin
pub Role is Json

// Anyone who has an account, in any role.
pub type Engineer = http.SignedIn<Text>

// A type's parameter has to be a plain number, so the claim ties this one to Role.
const joint_engineer_rank = 1
claim joint_engineer_rank == Int(Role.joint_engineer)

pub type JointEngineer = verbs.HasRole<Text, joint_engineer_rank>

pub const accounts = members_sql.Accounts { options: members.Options {} }

// People send a session's token, and spindles a key. The library gives a key the kind "device",
// which a route refuses unless it asks for that kind.
pub fn sign_in(request: http.SignInRequest) -> auth.SignIn<Text> {
  by_session = members_sql.identify_caller(request, accounts)
  if by_session is not :unknown { return by_session }
  api_keys_sql.by_api_key(request.bearer(), members_sql.account_of)
}

// A spindle that has signed in with its own key. Only `admit_spindle` makes one.
pub check Spindle { pub readonly name: Text }

// Fails unless the caller's key belongs to the spindle that's `named`. Revoking the key then waits
// for the transaction, so nothing is filed with it afterward.
pub fn admit_spindle(edit tx: db.Tx, caller: http.SignedIn<Text>, named: Str) -> Spindle {
  claim if succeeds { result.name == named }
  claim if succeeds {
    any api_keys_sql.lock_device(_, asked) returned owner {
      identical(asked, caller) and owner == named
    }
  }

  claim every api_keys_sql.lock_device(_, _) returned owner { succeeds == (owner == named) }

  // Nobody is refused until the library has been asked about their key.
  claim if fails { api_keys_sql.lock_device called }
  claim before api_keys_sql.lock_device(_, asked) { identical(asked, caller) }

  name = api_keys_sql.lock_device(edit tx, caller)
  if name != named {
    fail error.forbidden("this key is another spindle's", code: "wrong_spindle")
  }

  Spindle { name }
}

// ## Tables

pub type Versions {}
Versions is tables.Shared { name = "window_version" }

pub Versions is row_ids.Table {
  Key = Int
  fn column() -> row_ids.Column { Versions.whole().ids_in("id") }
}

pub fn versions() -> sql.Rows<Versions> { Versions.rows().read_only() }

pub fn versions_to_publish(_: JointEngineer) -> sql.Writable<Versions, sql.Everyone> {
  Versions.rows()
}

pub fn versions_to_withdraw(_: JointEngineer) -> sql.Writable<Versions, sql.Everyone> {
  Versions.rows()
}

pub type Spindles {}

Spindles is tables.Shared {
  name = "spindle"
  fixed = ["name"]
}

pub Spindles is row_ids.Table {
  Key = Text
  fn column() -> row_ids.Column { Spindles.whole().ids_in("name") }
}

pub fn spindles() -> sql.Rows<Spindles> { Spindles.rows().read_only() }

pub fn spindles_to_register(_: http.Staff<Text>) -> sql.Writable<Spindles, sql.Everyone> {
  Spindles.rows()
}

pub type Curves {}
Curves is tables.Shared { name = "curve" }

pub fn curves(_: Engineer) -> sql.Rows<Curves> { Curves.rows().read_only() }

// The only way to add a curve. One that names another spindle fails with 403.
pub fn curves_of(spindle: Spindle) -> sql.Writable<Curves, sql.Everyone> {
  Curves.rows().restrict_to("spindle = {spindle.name}")
}

pub type Searches {}

Searches is tables.OfMember {
  name = "saved_search"
  member_column = "owner_id"
}

pub fn own_searches(engineer: Engineer) -> sql.Writable<Searches> {
  Searches.writable(engineer.owner())
}
