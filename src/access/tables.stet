// Each table, and which of its rows a caller may reach. A statement takes its tables from these
// functions, and the library adds the hotel's condition, so a handler can't forget it.
part of access

// ## Accounts

pub type Accounts {}

Accounts is tables.OfMember {
  name = "account"
  member_column = "id"
}

// This leaves out the admin's own account, so that it never gets a stored token.
pub fn accounts(admin: Staff<Text>) -> sql.Writable<Accounts, sql.Everyone> {
  Accounts.whole().for_staff(admin).where("id <> {admin_id}")
}

data AccountId is Row { id: Int }

// Ids are handed out in order, so a seat for one that isn't in use would go to a stranger later.
pub fn Owner.can_hire(self, edit tx: Tx, account: Int) -> Bool {
  tx.find<AccountId>(Accounts.whole().any_owner_read<AccountId>("true"), account) is not none
}

// ## Hotels

pub type Hotels {}

Hotels is tables.OfTenant {
  name = "hotel"
  tenant_column = "id"
}

pub Hotels is row_ids.Table {
  fn column() -> row_ids.Column { Hotels.whole().ids_in("id") }
}

pub fn workplaces(user: SignedIn<Text>) -> sql.Rows<Hotels> {
  Hotels.readable_in(Members.tenants_of(user.owner()))
}

pub fn owned_hotels(user: SignedIn<Text>) -> sql.Rows<Hotels> {
  seats = Members.rows_naming(user.owner())
  workplaces(user).where("id in (select tenant from {seats} where role = {Role.owner})")
}

pub fn Member.hotel(self) -> sql.Rows<Hotels> { Hotels.readable(@tenant) }
pub fn Owner.hotel(self) -> sql.Writable<Hotels> { Hotels.writable(@member.tenant) }

// ## Stays, outages and holidays

pub type Stays {}

Stays is tables.OfTenant {
  name = "stay"
  tenant_column = "hotel_id"
}

pub Stays is row_ids.Table {
  Key = Int
  fn column() -> row_ids.Column { Stays.whole().ids_in("id") }
}

pub type Versions {}

Versions is tables.OfTenant {
  name = "stay_version"
  tenant_column = "hotel_id"
}

pub fn Member.stays(self) -> sql.Writable<Stays> { Stays.writable(@tenant) }
pub fn Member.versions(self) -> sql.Writable<Versions> { Versions.writable(@tenant) }

pub type Outages {}

Outages is tables.OfTenant {
  name = "outage"
  tenant_column = "hotel_id"
}

pub Outages is row_ids.Table {
  Key = Int
  fn column() -> row_ids.Column { Outages.whole().ids_in("id") }
}

pub fn Member.outages(self) -> sql.Writable<Outages> { Outages.writable(@tenant) }

pub type Holidays {}

Holidays is tables.OfTenant {
  name = "holiday"
  tenant_column = "hotel_id"
}

pub Holidays is row_ids.Table {
  Key = Int
  fn column() -> row_ids.Column { Holidays.whole().ids_in("id") }
}

pub fn Manager.holidays(self) -> sql.Writable<Holidays> { Holidays.writable(@member.tenant) }
pub fn Owner.holidays(self) -> sql.Writable<Holidays> { Holidays.writable(@member.tenant) }

// ## Seats, offers and departures
// Other modules can at most read these. staff.stet has every change to them.

data Membership is Row { role: Role }
type Members = tables.Seats<Membership>

pub fn Owner.members(self) -> sql.Rows<Members> { Members.readable(@member.tenant) }

pub type Offers {}

Offers is tables.OfTenant {
  name = "offer"
  tenant_column = "hotel_id"
}

pub fn Owner.offers(self) -> sql.Rows<Offers> { Offers.readable(@member.tenant) }

data OfferKey is Row { id: Int, hotel_id: Text }

fn offers_to(user: SignedIn<Text>) -> sql.Rows<OfferKey> {
  Offers.whole().any_owner_read<OfferKey>("who = {user.id}")
}

// All that an offer shows of its hotel.
pub data OfferedHotel is Json, Row { id: Id<Hotels>, name: Text }

pub fn offered_hotels(user: SignedIn<Text>) -> sql.Rows<OfferedHotel> {
  Hotels.whole().any_owner_read<OfferedHotel>("id in (select hotel_id from {offers_to(user)})")
}

// Everyone who has ever left a hotel or been removed from it, even if they've since come back.
type Departures {}

Departures is tables.OfTenant {
  name = "departure"
  tenant_column = "hotel_id"
}
