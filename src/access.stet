// Who is calling, and which rows they may reach. A statement takes each table from one of these
// functions.

import json { Json }
import keys
import sql { Row }
import server/auth
import server/http { MaybeStaff, SignedIn, Staff }
import server/row_ids { Id }
import server/tables

// ## Callers

// In order of rank, since the library knows a role by its number.
pub type Role = member | staff
pub Role is Json
pub Role is Row

// The first migration adds this account, which is staff.
const admin_id: Str = "1"

data TokenOwner is Row { id: Int, role: Role }

pub fn account_id(user: SignedIn<Text>) -> Int {
  user.id.to_int() else panic("sign_in only returns the ids of accounts")
}

// The admin's token is a setting. Every other is stored, as its hash.
pub fn sign_in(request: http.SignInRequest, admin_token: keys.Key) -> auth.SignIn<Text> {
  proof = auth.verify_key("ADMIN_TOKEN", request.bearer(), admin_token) catch e {
    return auth.key_unavailable(e)
  }

  if proof is not none {
    return auth.by_proof_lookup(proof, _ => :found(copy admin_id, Int(Role.staff)))
  }

  auth.by_hash(request.bearer(), hash => {
    owner = Accounts.whole().find_by_token<TokenOwner>("token_hash", hash) else return :unknown
    :found("{owner.id}", Int(owner.role))
  })
}

// ## Accounts

pub type Accounts {}

Accounts is tables.OfMember {
  name = "account"
  member_column = "id"
}

pub fn accounts_for_staff(staff: Staff<Text>) -> sql.Writable<Accounts, sql.Everyone> {
  Accounts.whole().for_staff(staff)
}

// ## Patches
// Everyone who is signed in is a contributor, and they all share these records.

pub type Patches {}

Patches is tables.Shared {
  name = "patch"
  fixed = ["id", "recorded_by"]
}

pub Patches is row_ids.Table {
  fn column() -> row_ids.Column { Patches.whole().ids_in("id") }
}

pub fn patches() -> sql.Rows<Patches> { Patches.rows().read_only() }

// Every report trusts the change that's stored with a patch, so package.stet limits who calls this.
pub fn writable_patches() -> sql.Writable<Patches, sql.Everyone> { Patches.rows() }

pub type Links {}

Links is tables.Shared {
  name = "link"
  fixed = ["patch", "kind", "target", "recorded_by"]
}

pub fn links() -> sql.Rows<Links> { Links.rows().read_only() }

// A member may only add and retract links in their own name. Staff may retract anyone's.
pub fn writable_links(user: MaybeStaff<Text>) -> sql.Writable<Links, sql.Everyone> {
  if user.staff is not none { return Links.rows() }
  Links.rows().restrict_to("recorded_by = {account_id(user.caller)}")
}

// A tag's link is in the name of whoever first sent the tag, even if it's made in someone else's
// call. package.stet limits who calls this.
pub fn links_for_senders() -> sql.Writable<Links, sql.Everyone> { Links.rows() }

pub type Marks {}

Marks is tables.Shared {
  name = "mark"
  fixed = ["patch", "set_by"]
}

pub fn marks() -> sql.Rows<Marks> { Marks.rows().read_only() }

// A member may only set and take off marks in their own name. Staff may take off anyone's.
pub fn writable_marks(user: MaybeStaff<Text>) -> sql.Writable<Marks, sql.Everyone> {
  if user.staff is not none { return Marks.rows() }
  Marks.rows().restrict_to("set_by = {account_id(user.caller)}")
}

pub type Tags {}

Tags is tables.Shared {
  name = "tag"
  fixed = ["patch", "kind", "hash"]
}

pub fn writable_tags() -> sql.Writable<Tags, sql.Everyone> { Tags.rows() }

pub type UnlinkedTags {}

UnlinkedTags is tables.Shared {
  name = "unlinked"
  fixed = ["number", "patch", "kind", "hash", "sent_by"]
}

pub fn unlinked() -> sql.Rows<UnlinkedTags> { UnlinkedTags.rows().read_only() }
pub fn writable_unlinked() -> sql.Writable<UnlinkedTags, sql.Everyone> { UnlinkedTags.rows() }

// ## Branches
// Everyone who is signed in can read them all.

pub type Branches {}

Branches is tables.Shared {
  name = "branch"
  fixed = ["id", "name"]
}

pub Branches is row_ids.Table {
  Key = Int
  fn column() -> row_ids.Column { Branches.whole().ids_in("id") }
}

pub fn branches() -> sql.Rows<Branches> { Branches.rows().read_only() }

// A member may change the branches that they keep, and staff may change any.
pub fn kept_branches(user: MaybeStaff<Text>) -> sql.Writable<Branches, sql.Everyone> {
  if user.staff is not none { return Branches.rows() }
  Branches.rows().where("keeper = {account_id(user.caller)}")
}

pub type Applied {}

Applied is tables.OfParent {
  Parent = Branches
  name = "applied"
  parent_column = "branch"
}

pub fn histories() -> sql.Rows<Applied> { Applied.under(Branches.rows().as_parents()).readable() }

pub fn history(branch: Int) -> sql.Rows<Applied> { histories().where("branch = {branch}") }

pub fn kept_history(user: MaybeStaff<Text>, branch: Int) -> sql.Writable<Applied> {
  Applied.under(kept_branches(user).as_parents()).writable().under_parent(branch)
}
