// Who may do what. Everyone in the studio sees the same data, so this is only about changing it.
import json
import server/http
import server/saved_state
import server/verbs

// Each role may do all that the lower ones may. The rank is what's saved with a member.
pub table Role | rank: Int {
  programmer   | 0
  lead         | 1
  admin        | 2
}

pub Role is json.Json

pub type Lead = verbs.HasRole<Text, 1>
pub type Admin = http.Staff<Text>

// An admin, in the form that server/api_keys takes.
pub type KeyMaker = verbs.HasRole<Text, 2>

// A route is for people unless it says otherwise. No person may report a score, since made-up
// passes would hide a defect without any waiver.
pub const machines_only = http.Options { caller_kinds: ["team_key"] }
pub const people_and_machines = http.Options { caller_kinds: ["_", "team_key"] }

pub fn is_lead(tx: saved_state.Tx) -> Bool { tx.role >= Role.lead.rank }
pub fn is_admin(tx: saved_state.Tx) -> Bool { tx.role >= Role.admin.rank }

// server/api_keys gives this prefix to the caller of a team's key, and the machines are the only
// team.
pub fn is_machine(tx: saved_state.Tx) -> Bool { tx.user_id.starts_with("key:") }

pub fn may_manage(tx: saved_state.Tx, owner: Str) -> Bool { tx.user_id == owner or is_lead(tx) }

pub fn may_approve(tx: saved_state.Tx, requested_by: Str) -> Bool {
  is_lead(tx) and tx.user_id != requested_by
}

// Nobody changes their own, so there's always an admin left.
pub fn may_set_access(tx: saved_state.Tx, member: Str) -> Bool {
  is_admin(tx) and tx.user_id != member
}
