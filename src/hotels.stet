// The routes for hotels, and for who works at each.
import error
import format
import json { Json }
import sql { Row }
import tzdata
import server/db { Page, Tx }
import server/http { Created, SignedIn }
import server/owned
import server/row
import server/row_ids { Id }
import server/verbs { Verbs }
import ./access { Hotels, Member, OfferedHotel, Owner, Role }
import ./calendar { Date, Day }
import ./fields { Name }
import ./queries

pub fn add_routes(edit router: http.Router<Text>) {
  router.change("POST /hotels", add_hotel)
  router.read("GET /hotels", list_hotels)
  router.query("GET /hotels/:hotel", find)
  router.change("PATCH /hotels/:hotel", correct_hotel)

  router.query("GET /hotels/:hotel/members", list_members)
  router.change("PUT /hotels/:hotel/members/:account", set_role)
  router.change("DELETE /hotels/:hotel/members/:account", remove_member)
  router.change("DELETE /hotels/:hotel/membership", leave)

  router.query("GET /hotels/:hotel/offers", list_offers_made)
  router.read("GET /offers", list_offers_received)
  router.change("POST /offers/:hotel/acceptance", accept_offer)
  router.change("DELETE /offers/:hotel", decline_offer)
}

// Reads a list's `after` and `limit` from the query string.
pub type Paging = owned.Wanted<100>

// ## Hotels

pub type RoomCount = Int where 1 <= it <= 10_000

type Currency = Text
  where it.size == 3 and it.bytes.all(byte => byte is 'A'..='Z'), "must be a code such as EUR"

pub data Details is Json, Row {
  name: Name,
  rooms: RoomCount,
  currency: Currency,
  time_zone: Text,

  // The first day on which every booking that the hotel held is in the service.
  records_from: Date,
}

pub data Hotel is Json, Row { id: Id<Hotels>, details: format.Flat<Details> }

fn Details.check_time_zone(self) {
  _ = error.check_field("time_zone", tzdata.load(@time_zone), "must be a name such as Europe/Paris")
}

pub fn find(member: Member, edit tx: Tx) -> Hotel {
  row.required(tx.one<Hotel>("select * from {member.hotel()}"))
}

pub fn today(hotel: Hotel) -> Day { today_in(hotel.details.value.time_zone) }

pub fn today_in(time_zone: Str) -> Day {
  zone = tzdata.load(time_zone) else panic("a saved time zone was checked")
  zone.to_local(Clock.now()).date.day_number()
}

fn add_hotel(user: SignedIn<Text>, edit tx: Tx, new: Details) -> Created<Hotel> {
  new.check_time_zone()
  owner = access.found_hotel(edit tx, user)
  Created(row.required(tx.execute_one<Hotel>("""
    insert into {owner.hotel()} (name, rooms, currency, time_zone, records_from)
    values ({new.name}, {new.rooms}, {new.currency}, {new.time_zone}, {new.records_from})
    returning *
    """)))
}

fn list_hotels(user: SignedIn<Text>, request: http.Request, paging: Paging) -> Page<Hotel> {
  queries.take_only(request, queries.names<Paging>)
  db.page<Hotel>(access.workplaces(user), "name, id", paging.page())
}

fn correct_hotel(owner: Owner, edit tx: Tx, patch: http.Patch<Details>) -> Hotel {
  new = patch.applied_to(row.required(tx.one<Details>("select * from {owner.hotel()}")))
  new.check_time_zone()
  row.required(tx.execute_one<Hotel>("""
    update {owner.hotel()}
    set name = {new.name}, rooms = {new.rooms}, currency = {new.currency},
      time_zone = {new.time_zone}, records_from = {new.records_from}
    returning *
    """))
}

// ## Members
// The database refuses a change that would leave a hotel with no owner.

data Seat is Json, Row { account: Int, role: Role }
data NewRole is Json { role: Role }

fn list_members(owner: Owner, edit tx: Tx, request: http.Request, paging: Paging) -> Page<Seat> {
  queries.take_only(request, queries.names<Paging>)
  seats: sql.Rows<Seat> = "select who::bigint as account, role from {owner.members()}"
  tx.page<Seat>(seats, "account", paging.page())
}

// The reply is 202 if the role has only been offered.
data Assignment is row_ids.Searchable { seat: Seat, is_given: Bool }

Assignment is http.Reply {
  fn respond(take self) -> http.Response {
    http.json(if @is_given { 200 } else { 202 }, json.encode(@seat))
  }
}

fn set_role(owner: Owner, edit tx: Tx, account: Int, new: NewRole) -> Assignment {
  if not owner.can_hire(edit tx, account) { fail error.not_found("there's no such account") }

  is_given = owner.give_role(edit tx, "{account}", new.role)
  Assignment { seat: Seat { account, role: new.role }, is_given }
}

fn remove_member(owner: Owner, edit tx: Tx, account: Int) {
  if not owner.remove(edit tx, "{account}") { fail error.not_found() }
}

fn leave(member: Member, edit tx: Tx) { member.resign(edit tx) }

// ## Offers of ownership

data Offer is Json, Row { account: Int }

fn list_offers_made(
  owner: Owner,
  edit tx: Tx,
  request: http.Request,
  paging: Paging,
) -> Page<Offer> {
  queries.take_only(request, queries.names<Paging>)
  offers: sql.Rows<Offer> = "select who::bigint as account from {owner.offers()}"
  tx.page<Offer>(offers, "account", paging.page())
}

fn list_offers_received(
  user: SignedIn<Text>,
  request: http.Request,
  paging: Paging,
) -> Page<OfferedHotel> {
  queries.take_only(request, queries.names<Paging>)
  db.page<OfferedHotel>(access.offered_hotels(user), "name, id", paging.page())
}

fn accept_offer(user: SignedIn<Text>, edit tx: Tx, hotel: Str) -> Hotel {
  member = access.accept_offer(user, hotel, edit tx)
  find(member, edit tx)
}

fn decline_offer(user: SignedIn<Text>, edit tx: Tx, hotel: Str) {
  access.decline_offer(user, hotel, edit tx)
}
