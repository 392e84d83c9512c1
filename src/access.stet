// Who is calling, and which rows they may reach. A statement takes each table from one of these
// functions, so a handler can't forget the rule.

import error
import json { Json }
import keys
import sql { Row }
import server/auth
import server/db { Tx }
import server/http { SignedIn, Staff }
import server/row
import server/tables
import server/verbs

// ## Callers

// In order of rank, since the library knows a role by its number. Anyone may place an order.
pub type Role = member | volunteer | inspector | organizer
pub Role is Json
pub Role is Row

const inspector_rank = 2
claim inspector_rank == Int(Role.inspector)

// `token_hash` is of the token that they sent, unless that's the one in the settings.
pub type Caller { account_id: Int, token_hash: [u8; 32]? }

pub type Router = http.Router<Caller>
pub type User = SignedIn<Caller>
pub type Inspector = verbs.HasRole<Caller, inspector_rank>  // Or the organizer.
pub type Organizer = Staff<Caller>

pub fn id_of(user: User) -> Int { user.id.account_id }

fn role_of(user: User) -> Role { Role.all[user.role] }

// The first migration adds this account.
pub const organizer_id = 1

data TokenOwner is Row { id: Int, role: Role }

// The first organizer's token is a setting. Every other is stored, as its hash.
pub fn sign_in(request: http.SignInRequest, organizer_token: keys.Key) -> auth.SignIn<Caller> {
  proof = auth.verify_key("ORGANIZER_TOKEN", request.bearer(), organizer_token) catch e {
    return auth.key_unavailable(e)
  }

  if proof is not none {
    first = Caller { account_id: organizer_id, token_hash: none }
    return auth.by_proof_lookup_with_id(proof, _ => :found(first, Int(Role.organizer)), account_of)
  }

  auth.by_hash_with_id(request.bearer(), hash => {
    owner = Accounts.whole().find_by_token<TokenOwner>("token_hash", hash) else return :unknown
    :found(Caller { account_id: owner.id, token_hash: hash }, Int(owner.role))
  }, account_of)
}

// An account keeps its idempotency keys when it gets a new token.
fn account_of(caller: Caller) -> Text { "{caller.account_id}" }

// ## Taking turns

type GroupOrder {}
GroupOrder is tables.Shared { name = "group_order" }

// Shows that this transaction holds the group order's lock, and that its caller's token still
// works. A table can only be written through one, so the token can't be replaced before the commit.
pub check Turn {}

// package.stet lets only turns.stet call these. This one is for work that has no caller.
pub fn take_own_turn(edit tx: Tx) -> Turn {
  _ = row.required(tx.one<Int>("select id from {GroupOrder.rows()} for update"))
  Turn {}
}

pub fn take_turn(edit tx: Tx, user: User) -> Turn {
  turn = take_own_turn(edit tx)
  if user.id.token_hash is some(hash) {
    own = Accounts.readable(user.owner())
    if tx.one<Int>("select id from {own} where token_hash = {hash}") is none {
      fail error.new(401, "That token has been replaced.")
    }
  }

  turn
}

// ## Accounts

pub type Accounts {}

Accounts is tables.OfMember {
  name = "account"
  member_column = "id"
}

pub fn accounts_for(organizer: Organizer) -> sql.Rows<Accounts> {
  Accounts.whole().for_staff(organizer).read_only()
}

pub fn Turn.accounts(self, organizer: Organizer) -> sql.Writable<Accounts, sql.Everyone> {
  Accounts.whole().for_staff(organizer)
}

// ## The catalog

pub type Parts {}
Parts is tables.Shared { name = "part" }

pub fn parts() -> sql.Rows<Parts> { Parts.rows().read_only() }
pub fn Turn.parts(self) -> sql.Writable<Parts, sql.Everyone> { Parts.rows() }

pub type Regions {}
Regions is tables.Shared { name = "region" }

pub fn regions() -> sql.Rows<Regions> { Regions.rows().read_only() }
pub fn Turn.regions(self, _: Organizer) -> sql.Writable<Regions, sql.Everyone> { Regions.rows() }

// ## Orders

pub type Orders {}

Orders is tables.Shared {
  name = "orders"
  fixed = ["member_id"]
}

pub type OrderLines {}
OrderLines is tables.Shared { name = "order_line" }

// The orders whose parcels this user may forward.
fn orders_handled_by(user: User) -> sql.Rows<Orders> {
  match role_of(user) {
    :organizer => every_order()
    :volunteer => every_order()
      .where("region_id = (select account.region_id from {Accounts.readable(user.owner())})")
    :member | :inspector => every_order().where("false")
  }
}

pub fn check_handles(edit tx: Tx, user: User, order_id: Int) {
  if tx.one<Int>("select id from {orders_handled_by(user)} where id = {order_id}") is none {
    fail error.forbidden()
  }
}

// For what only an order's own member may do.
pub fn check_is_member(user: User, member_id: Int) {
  if member_id != id_of(user) { fail error.forbidden() }
}

// Canceling a paid order means a refund, which is for the organizer.
pub fn check_may_cancel(user: User, member_id: Int, is_paid: Bool) {
  if role_of(user) != :organizer and (is_paid or member_id != id_of(user)) {
    fail error.forbidden()
  }
}

pub fn orders_seen_by(user: User) -> sql.Rows<Orders> {
  Orders.rows()
    .read_only()
    .where("member_id = {id_of(user)} or id in (select orders.id from {orders_handled_by(user)})")
}

pub fn order_lines_seen_by(user: User) -> sql.Rows<OrderLines> {
  OrderLines.rows().read_only().where("order_id in (select orders.id from {orders_seen_by(user)})")
}

pub fn Turn.own_orders(self, user: User) -> sql.Writable<Orders, sql.Everyone> {
  Orders.rows().restrict_to("member_id = {id_of(user)}")
}

pub fn Turn.orders(self) -> sql.Writable<Orders, sql.Everyone> { Orders.rows() }
pub fn Turn.order_lines(self) -> sql.Writable<OrderLines, sql.Everyone> { OrderLines.rows() }

// ## Shipments

pub type Shipments {}
Shipments is tables.Shared { name = "shipment" }

pub type Lots {}
Lots is tables.Shared { name = "lot" }

pub fn shipments() -> sql.Rows<Shipments> { Shipments.rows().read_only() }
pub fn lots() -> sql.Rows<Lots> { Lots.rows().read_only() }
pub fn Turn.shipments(self) -> sql.Writable<Shipments, sql.Everyone> { Shipments.rows() }
pub fn Turn.lots(self) -> sql.Writable<Lots, sql.Everyone> { Lots.rows() }

// ## Parcels

pub type Parcels {}

Parcels is tables.Shared {
  name = "parcel"
  fixed = ["order_id"]
}

pub type ParcelLines {}
ParcelLines is tables.Shared { name = "parcel_line" }

pub fn parcels_seen_by(user: User) -> sql.Rows<Parcels> {
  Parcels.rows().read_only().where("order_id in (select orders.id from {orders_seen_by(user)})")
}

pub fn parcel_lines_seen_by(user: User) -> sql.Rows<ParcelLines> {
  ParcelLines.rows().read_only().where("order_id in (select orders.id from {orders_seen_by(user)})")
}

pub fn Turn.parcels(self) -> sql.Writable<Parcels, sql.Everyone> { Parcels.rows() }
pub fn Turn.parcel_lines(self) -> sql.Writable<ParcelLines, sql.Everyone> { ParcelLines.rows() }

// ## Damage reports

pub type Reports {}
Reports is tables.Shared { name = "damage_report" }

pub fn reports_seen_by(user: User) -> sql.Rows<Reports> {
  if role_of(user) == :inspector { return every_report() }
  every_report().where("order_id in (select orders.id from {orders_seen_by(user)})")
}

// Nobody decides a report on an order of their own, not even an organizer.
pub fn check_may_decide(edit tx: Tx, inspector: Inspector, order_id: Int) {
  member_id =
    row.required(tx.one<Int>("select member_id from {every_order()} where id = {order_id}"))
  if member_id == id_of(inspector.caller) { fail error.forbidden() }
}

pub fn Turn.reports(self) -> sql.Writable<Reports, sql.Everyone> { Reports.rows() }

// ## Extras

pub type Releases {}
Releases is tables.Shared { name = "extras_release" }

pub fn releases() -> sql.Rows<Releases> { Releases.rows().read_only() }
pub fn Turn.releases(self) -> sql.Writable<Releases, sql.Everyone> { Releases.rows() }

// ## Counting
// Everyone's rows, with no caller. package.stet lets only stock.stet call these.

pub fn every_order() -> sql.Rows<Orders> { Orders.rows().read_only() }
pub fn every_order_line() -> sql.Rows<OrderLines> { OrderLines.rows().read_only() }
pub fn every_parcel() -> sql.Rows<Parcels> { Parcels.rows().read_only() }
pub fn every_parcel_line() -> sql.Rows<ParcelLines> { ParcelLines.rows().read_only() }
pub fn every_report() -> sql.Rows<Reports> { Reports.rows().read_only() }
