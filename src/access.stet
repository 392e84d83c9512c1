// Who is calling, and which rows they may reach. A statement takes each table from one of these
// functions, so a handler can't forget the rule.

import json { Json }
import keys
import sql { Row }
import server/auth
import server/db { Tx }
import server/http { SignedIn, Staff }
import server/row
import server/tables

// ## Callers

// In order of rank, since the library knows a role by its number. Anyone may place an order.
pub type Role = member | volunteer | inspector | organizer
pub Role is Json
pub Role is Row

pub type User = SignedIn<Text>
pub type Organizer = Staff<Text>

// The first migration adds this account.
const organizer_id: Str = "1"

data TokenOwner is Row { id: Int, role: Role }

// The first organizer's token is a setting. Every other is stored, as its hash.
pub fn sign_in(request: http.SignInRequest, organizer_token: keys.Key) -> auth.SignIn<Text> {
  proof = auth.verify_key("ORGANIZER_TOKEN", request.bearer(), organizer_token) catch e {
    return auth.key_unavailable(e)
  }

  if proof is not none {
    return auth.by_proof_lookup(proof, _ => :found(copy organizer_id, Int(Role.organizer)))
  }

  auth.by_hash(request.bearer(), hash => {
    owner = Accounts.whole().find_by_token<TokenOwner>("token_hash", hash) else return :unknown
    :found("{owner.id}", Int(owner.role))
  })
}

// ## Taking turns

type GroupOrder {}
GroupOrder is tables.Shared { name = "group_order" }

// Shows that this transaction holds the group order's lock. A table that bears on allocation can
// only be written through one.
pub check Turn {}

// package.stet lets only stock.stet call this.
pub fn take_turn(edit tx: Tx) -> Turn {
  _ = row.required(tx.one<Int>("select id from {GroupOrder.rows()} for update"))
  Turn {}
}

// ## Accounts

pub type Accounts {}

Accounts is tables.OfMember {
  name = "account"
  member_column = "id"
}

pub fn accounts_for(organizer: Organizer) -> sql.Writable<Accounts, sql.Everyone> {
  Accounts.whole().for_staff(organizer)
}

// ## The catalog

pub type Parts {}
Parts is tables.Shared { name = "part" }

pub fn parts() -> sql.Rows<Parts> { Parts.rows().read_only() }
pub fn Turn.parts(self) -> sql.Writable<Parts, sql.Everyone> { Parts.rows() }

pub type Regions {}
Regions is tables.Shared { name = "region" }

pub fn regions() -> sql.Rows<Regions> { Regions.rows().read_only() }
pub fn regions_for(_: Organizer) -> sql.Writable<Regions, sql.Everyone> { Regions.rows() }
