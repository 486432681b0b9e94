// Every change to who works at a hotel, who has been offered it, and who has gone.
part of access

// ## Giving and taking roles

// Makes the user the owner of a new hotel, whose row the caller then adds.
pub fn found_hotel(edit tx: Tx, user: SignedIn<Text>) -> Owner {
  tenant = owned.create_tenant(edit tx, user.owner(), Role.owner.name)
  Owner { member: Member { tenant, account: user.id, role: :owner } }
}

fn seat(edit tx: Tx, tenant: owned.Tenant, who: Str, role: Role) {
  tx.execute("""
    insert into {Members.writable(tenant)} (who, role) values ({who}, {role})
    on conflict (tenant, who) do update set role = excluded.role
    """)
}

// Returns whether they now have the role. Ownership is only offered, to anyone who hasn't got it.
pub fn Owner.give_role(self, edit tx: Tx, who: Str, role: Role) -> Bool {
  tenant = @member.tenant
  if role is not :owner {
    end_offers_by(edit tx, tenant, who)
    _ = end_offer_to(edit tx, tenant, who)
    seat(edit tx, tenant, who, role)
    return true
  }

  if tx.one<Role>("select role from {@members()} where who = {who}") is some(:owner) { return true }
  tx.execute("""
    insert into {Offers.writable(tenant)} (who, maker) values ({who}, {@member.account})
    on conflict (hotel_id, who) do update set maker = excluded.maker
    """)
  false
}

// Returns whether they had a seat.
fn unseat(edit tx: Tx, tenant: owned.Tenant, who: Str) -> Bool {
  end_offers_by(edit tx, tenant, who)
  tx.execute_and_count("delete from {Members.writable(tenant)} where who = {who}") > 0
}

fn record_departure(edit tx: Tx, tenant: owned.Tenant, who: Str) {
  tx.execute("""
    insert into {Departures.writable(tenant)} (who) values ({who}) on conflict (who) do nothing
    """)
}

// Returns whether they had a seat or an offer.
pub fn Owner.remove(self, edit tx: Tx, who: Str) -> Bool {
  had_offer = end_offer_to(edit tx, @member.tenant, who)
  is_removed = unseat(edit tx, @member.tenant, who) or had_offer
  if is_removed { record_departure(edit tx, @member.tenant, who) }
  is_removed
}

// Anyone may give up their own seat, since an owner doesn't need their consent to give them one.
pub fn Member.resign(self, edit tx: Tx) {
  _ = unseat(edit tx, @tenant, @account)
  record_departure(edit tx, @tenant, @account)
}

// ## Offers of ownership

// Returns whether there was one.
fn end_offer_to(edit tx: Tx, tenant: owned.Tenant, who: Str) -> Bool {
  tx.execute_and_count("delete from {Offers.writable(tenant)} where who = {who}") > 0
}

fn end_offers_by(edit tx: Tx, tenant: owned.Tenant, maker: Str) {
  tx.execute("delete from {Offers.writable(tenant)} where maker = {maker}")
}

// Ends the user's offer from that hotel, or fails with 404 if none stands.
fn answer_offer(user: SignedIn<Text>, hotel: Str, edit tx: Tx) -> owned.Tenant {
  offer = error.found(tx.one<OfferKey>("select * from {offers_to(user)} where hotel_id = {hotel}"))
  tenant = error.found(owned.owner_by_row_in(edit tx, Offers.whole(), "id", offer.id))

  // Take turns with the hotel's other writes, one of which may have ended the offer by now.
  tx.lock(tenant)
  if not end_offer_to(edit tx, tenant, user.id) { fail error.not_found() }
  tenant
}

pub fn accept_offer(user: SignedIn<Text>, hotel: Str, edit tx: Tx) -> Member {
  tenant = answer_offer(user, hotel, edit tx)
  seat(edit tx, tenant, user.id, :owner)
  Member { tenant, account: user.id, role: :owner }
}

pub fn decline_offer(user: SignedIn<Text>, hotel: Str, edit tx: Tx) {
  _ = answer_offer(user, hotel, edit tx)
}

// ## Copying another hotel's staff

data Newcomer is Row { who: Text, role: Role }

// Gives the source's staff their roles here too, unless they have a role or an offer already, or
// have departed. Returns how many were seated, which leaves out its owners, who only get an offer.
pub fn Owner.hire_from(self, edit tx: Tx, source: Owner) -> Int {
  newcomers = tx.all<Newcomer>("""
    select who, role from {source.members()} staff
    where not exists (select 1 from {@members()} seated where seated.who = staff.who)
      and not exists (select 1 from {@offers()} offered where offered.who = staff.who)
      and not exists (
        select 1 from {Departures.readable(@member.tenant)} gone
        where gone.who = staff.who {row_by_row})
    """)

  var seated = 0
  for newcomer in newcomers {
    if @give_role(edit tx, newcomer.who, newcomer.role) { seated += 1 }
  }

  seated
}
