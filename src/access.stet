// Who is calling, and which rows they may reach. A statement takes each table from one of these
// functions, which asks for the caller that may use it.

import json { Json }
import server/auth
import server/http
import server/members
import server/members_sql

// ## Callers

// In order of rank: each role may do all that those before it may. An account stores its role's
// position, so reordering these would change people's rights.
pub type Role = quality_engineer | joint_engineer | admin
pub Role is Json

pub const accounts = members_sql.Accounts { options: members.Options {} }

pub fn sign_in(request: http.SignInRequest) -> auth.SignIn<Text> {
  members_sql.identify_caller(request, accounts)
}
