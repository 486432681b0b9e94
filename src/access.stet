// Who is calling, and which rows they may reach. A statement takes each table from one of these
// functions, and the library adds the owner's condition, so a handler can't forget it.

import error
import json { Json }
import keys
import sql { Row }
import server/auth
import server/db { Tx }
import server/http { SignedIn, Staff }
import server/owned
import server/row_ids { Id }
import server/tables { Admits, OfTenant }
import server/verbs

// ## Accounts

// The admin runs the service, and hands out accounts. The library calls that rank "staff".
pub const admin_rank = 1
const user_rank = 0

// The first migration adds this account.
const admin_id = 1

pub type Accounts {}

Accounts is tables.OfMember {
  name = "account"
  member_column = "id"
}

data TokenOwner is Row { id: Int }

// The admin's token is a setting. Every other is stored, as its hash.
pub fn sign_in(request: http.SignInRequest, admin_token: keys.Key) -> auth.SignIn<Text> {
  proof = auth.verify_key("ADMIN_TOKEN", request.bearer(), admin_token) catch e {
    return auth.key_unavailable(e)
  }

  if proof is not none {
    return auth.by_proof_lookup(proof, _ => :found("{admin_id}", admin_rank))
  }

  auth.by_hash(request.bearer(), hash => {
    owner = Accounts.whole().find_by_token<TokenOwner>("token_hash", hash) else return :unknown
    :found("{owner.id}", user_rank)
  })
}

// This leaves out the admin's own account, so that it never gets a stored token.
pub fn accounts(admin: Staff<Text>) -> sql.Writable<Accounts, sql.Everyone> {
  Accounts.whole().for_staff(admin).where("id <> {admin_id}")
}

// ## Roles at a hotel
// A handler whose first parameter is a Member, a Manager or an Owner runs only for such a person at
// the hotel in its path. Anyone who doesn't work there gets 404.

// In order of rank. Each may do all that those before it may.
pub type Role = clerk | manager | owner
pub Role is Json
pub Role is Row

data Membership is Row { role: Role }
type Members = tables.Seats<Membership>

pub data AtHotel { hotel: Text }

// Fails with 404 if they have no role there. In a change, `lock` holds the hotel until the commit.
fn look_up(user: SignedIn<Text>, hotel: Str, edit tx: Tx, lock: Bool) -> Member {
  (tenant, membership) = Members.admit_in(edit tx, user.owner(), hotel, lock)
  Member { tenant, account: user.id, role: membership.role }
}

fn admit_as(
  least: Role,
  user: SignedIn<Text>,
  hotel: Str,
  edit tx: Tx,
  lock: Bool = true,
) -> Member {
  claim before look_up(who, at, _, locks) { who.id == user.id and at == hotel and locks == lock }
  claim if succeeds { last look_up returned found and identical(found, result) }

  // Only a role that's too low is refused.
  claim every look_up(_, _, _, _) returned found {
    succeeds == match found.role {
      :clerk => least is :clerk
      :manager => least is not :owner
      :owner => true
    }
  }

  member = look_up(user, hotel, edit tx, lock)
  if Int(member.role) < Int(least) { fail error.forbidden() }
  member
}

pub check Member { tenant: owned.Tenant, account: Text, role: Role }

pub Member is verbs.Caller<Text> {
  checks = ["member"]
  fn admit(take by: SignedIn<Text>, given: AtHotel, edit tx: Tx) -> Member {
    admit_as(:clerk, by, given.hotel, edit tx)
  }
}

pub check Manager { pub readonly member: Member }

pub Manager is verbs.Caller<Text> {
  checks = ["member", "manager"]
  fn admit(take by: SignedIn<Text>, given: AtHotel, edit tx: Tx) -> Manager {
    claim if succeeds { result.member.role is not :clerk }

    Manager { member: admit_as(:manager, by, given.hotel, edit tx) }
  }
}

pub check Owner { member: Member }

pub Owner is verbs.Caller<Text> {
  checks = ["member", "manager", "owner"]
  fn admit(take by: SignedIn<Text>, given: AtHotel, edit tx: Tx) -> Owner {
    claim if succeeds { result.member.role is :owner }

    Owner { member: admit_as(:owner, by, given.hotel, edit tx) }
  }
}

// For a change that involves a second hotel. Neither can be locked until both are known, so this
// reaches no rows until `lock_with` has admitted them again.
pub check UnlockedOwner { user: SignedIn<Text>, pub readonly hotel: Text }

pub UnlockedOwner is verbs.Caller<Text> {
  checks = ["member", "manager", "owner"]
  fn admit(take by: SignedIn<Text>, given: AtHotel, edit tx: Tx) -> UnlockedOwner {
    _ = admit_as(:owner, by, given.hotel, edit tx, lock: false)
    UnlockedOwner { user: by, hotel: given.hotel }
  }
}

// Admits them as an owner of the path's hotel and of the other, and returns those in that order.
pub fn UnlockedOwner.lock_with(self, edit tx: Tx, other: Str) -> (Owner, Owner) {
  claim if succeeds {
    result.0.member.role is :owner and result.1.member.role is :owner
  }

  // Each is what was found for this user at the right hotel, under its lock.
  claim before admit_as(_, who, _, _, lock) { who.id == @user.id and lock }
  claim if succeeds {
    any admit_as(_, _, at, _, _) returned found {
      at == @hotel and identical(found, result.0.member)
    }
  }

  claim if succeeds {
    any admit_as(_, _, at, _, _) returned found {
      at == other and identical(found, result.1.member)
    }
  }

  // The lower id is locked first, so that changes in opposite directions can't deadlock.
  if other < @hotel { _ = admit_as(:owner, @user, other, edit tx) }
  here = Owner { member: admit_as(:owner, @user, @hotel, edit tx) }
  (here, Owner { member: admit_as(:owner, @user, other, edit tx) })
}

// For a route whose path names no hotel.
pub fn manager_at(user: SignedIn<Text>, hotel: Id<Hotels>, edit tx: Tx) -> Manager {
  claim if succeeds { result.member.role is not :clerk }

  Manager { member: admit_as(:manager, user, hotel.value, edit tx) }
}

// Makes the user the owner of a new hotel, whose row the caller then adds.
pub fn found_hotel(edit tx: Tx, user: SignedIn<Text>) -> Owner {
  tenant = owned.create_tenant(edit tx, user.owner(), Role.owner.name)
  Owner { member: Member { tenant, account: user.id, role: :owner } }
}

// ## Giving and taking roles
// Other modules can only read the seats and the offers, so every change to them is here.

pub fn Owner.members(self) -> sql.Rows<Members> { Members.readable(@member.tenant) }

data AccountId is Row { id: Int }

// Ids are handed out in order, so a seat for one that isn't in use would go to a stranger later.
pub fn Owner.can_hire(self, edit tx: Tx, account: Int) -> Bool {
  tx.find<AccountId>(Accounts.whole().any_owner_read<AccountId>("true"), account) is not none
}

fn seat(edit tx: Tx, tenant: owned.Tenant, who: Str, role: Role) {
  tx.execute("""
    insert into {Members.writable(tenant)} (who, role) values ({who}, {role})
    on conflict (tenant, who) do update set role = excluded.role
    """)
}

// Returns whether they now have the role. Ownership is only offered, to anyone who hasn't got it.
pub fn Owner.give_role(self, edit tx: Tx, who: Str, role: Role) -> Bool {
  tenant = @member.tenant
  if role is not :owner {
    end_offers_by(edit tx, tenant, who)
    _ = end_offer_to(edit tx, tenant, who)
    seat(edit tx, tenant, who, role)
    return true
  }

  if tx.one<Role>("select role from {@members()} where who = {who}") is some(:owner) { return true }
  tx.execute("""
    insert into {Offers.writable(tenant)} (who, maker) values ({who}, {@member.account})
    on conflict (hotel_id, who) do update set maker = excluded.maker
    """)
  false
}

// Everyone who has ever left a hotel or been removed from it, even if they've since come back.
type Departures {}

Departures is tables.OfTenant {
  name = "departure"
  tenant_column = "hotel_id"
}

data Newcomer is Row { who: Text, role: Role }

// Gives the source's staff their roles here too, unless they have a role or an offer already, or
// have departed. Returns how many were seated, which leaves out its owners, who only get an offer.
pub fn Owner.hire_from(self, edit tx: Tx, source: Owner) -> Int {
  // With stale statistics and no `offset 0`, Postgres might compare each with every departure.
  newcomers = tx.all<Newcomer>("""
    select who, role from {source.members()} staff
    where not exists (select 1 from {@members()} seated where seated.who = staff.who)
      and not exists (select 1 from {@offers()} offered where offered.who = staff.who)
      and not exists (
        select 1 from {Departures.readable(@member.tenant)} gone where gone.who = staff.who offset 0)
    """)

  var seated = 0
  for newcomer in newcomers {
    if @give_role(edit tx, newcomer.who, newcomer.role) { seated += 1 }
  }

  seated
}

// Returns whether they had a seat.
fn unseat(edit tx: Tx, tenant: owned.Tenant, who: Str) -> Bool {
  end_offers_by(edit tx, tenant, who)
  tx.execute_and_count("delete from {Members.writable(tenant)} where who = {who}") > 0
}

fn record_departure(edit tx: Tx, tenant: owned.Tenant, who: Str) {
  tx.execute("""
    insert into {Departures.writable(tenant)} (who) values ({who}) on conflict (who) do nothing
    """)
}

// Returns whether they had a seat or an offer.
pub fn Owner.remove(self, edit tx: Tx, who: Str) -> Bool {
  had_offer = end_offer_to(edit tx, @member.tenant, who)
  is_removed = unseat(edit tx, @member.tenant, who) or had_offer
  if is_removed { record_departure(edit tx, @member.tenant, who) }
  is_removed
}

// Anyone may give up their own seat, since an owner doesn't need their consent to give them one.
pub fn Member.resign(self, edit tx: Tx) {
  _ = unseat(edit tx, @tenant, @account)
  record_departure(edit tx, @tenant, @account)
}

// ## Offers of ownership

pub type Offers {}

Offers is tables.OfTenant {
  name = "offer"
  tenant_column = "hotel_id"
}

pub fn Owner.offers(self) -> sql.Rows<Offers> { Offers.readable(@member.tenant) }

// Returns whether there was one.
fn end_offer_to(edit tx: Tx, tenant: owned.Tenant, who: Str) -> Bool {
  tx.execute_and_count("delete from {Offers.writable(tenant)} where who = {who}") > 0
}

fn end_offers_by(edit tx: Tx, tenant: owned.Tenant, maker: Str) {
  tx.execute("delete from {Offers.writable(tenant)} where maker = {maker}")
}

data OfferKey is Row { id: Int, hotel_id: Text }

fn offers_to(user: SignedIn<Text>) -> sql.Rows<OfferKey> {
  Offers.whole().any_owner_read<OfferKey>("who = {user.id}")
}

// All that an offer shows of its hotel.
pub data OfferedHotel is Json, Row { id: Id<Hotels>, name: Text }

pub fn offered_hotels(user: SignedIn<Text>) -> sql.Rows<OfferedHotel> {
  Hotels.whole().any_owner_read<OfferedHotel>("id in (select hotel_id from {offers_to(user)})")
}

// Ends the user's offer from that hotel, or fails with 404 if none stands.
fn answer_offer(user: SignedIn<Text>, hotel: Str, edit tx: Tx) -> owned.Tenant {
  offer = error.found(tx.one<OfferKey>("select * from {offers_to(user)} where hotel_id = {hotel}"))
  tenant = error.found(owned.owner_by_row_in(edit tx, Offers.whole(), "id", offer.id))

  // Take turns with the hotel's other writes, one of which may have ended the offer by now.
  tx.lock(tenant)
  if not end_offer_to(edit tx, tenant, user.id) { fail error.not_found() }
  tenant
}

pub fn accept_offer(user: SignedIn<Text>, hotel: Str, edit tx: Tx) -> Member {
  tenant = answer_offer(user, hotel, edit tx)
  seat(edit tx, tenant, user.id, :owner)
  Member { tenant, account: user.id, role: :owner }
}

pub fn decline_offer(user: SignedIn<Text>, hotel: Str, edit tx: Tx) {
  _ = answer_offer(user, hotel, edit tx)
}

// ## A hotel's tables

pub type Hotels {}

Hotels is tables.OfTenant {
  name = "hotel"
  tenant_column = "id"
}

pub Hotels is row_ids.Table {
  fn column() -> row_ids.Column { Hotels.whole().ids_in("id") }
}

pub fn workplaces(user: SignedIn<Text>) -> sql.Rows<Hotels> {
  Hotels.readable_in(Members.tenants_of(user.owner()))
}

pub fn owned_hotels(user: SignedIn<Text>) -> sql.Rows<Hotels> {
  seats = Members.rows_naming(user.owner())
  workplaces(user).where("id in (select tenant from {seats} where role = {Role.owner})")
}

pub fn Member.hotel(self) -> sql.Rows<Hotels> { Hotels.readable(@tenant) }
pub fn Owner.hotel(self) -> sql.Writable<Hotels> { Hotels.writable(@member.tenant) }

pub type Stays {}

Stays is tables.OfTenant {
  name = "stay"
  tenant_column = "hotel_id"
}

pub Stays is row_ids.Table {
  Key = Int
  fn column() -> row_ids.Column { Stays.whole().ids_in("id") }
}

pub type Versions {}

Versions is tables.OfTenant {
  name = "stay_version"
  tenant_column = "hotel_id"
}

pub fn Member.stays(self) -> sql.Writable<Stays> { Stays.writable(@tenant) }
pub fn Member.versions(self) -> sql.Writable<Versions> { Versions.writable(@tenant) }

pub type Outages {}

Outages is tables.OfTenant {
  name = "outage"
  tenant_column = "hotel_id"
}

pub Outages is row_ids.Table {
  Key = Int
  fn column() -> row_ids.Column { Outages.whole().ids_in("id") }
}

pub fn Member.outages(self) -> sql.Writable<Outages> { Outages.writable(@tenant) }

pub type Holidays {}

Holidays is tables.OfTenant {
  name = "holiday"
  tenant_column = "hotel_id"
}

pub Holidays is row_ids.Table {
  Key = Int
  fn column() -> row_ids.Column { Holidays.whole().ids_in("id") }
}

pub fn Manager.holidays(self) -> sql.Writable<Holidays> { Holidays.writable(@member.tenant) }
pub fn Owner.holidays(self) -> sql.Writable<Holidays> { Holidays.writable(@member.tenant) }
