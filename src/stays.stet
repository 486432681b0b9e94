// The routes by which clerks record stays, and what happens to them.
import error
import format
import json { Json }
import sql { Row }
import server/db { Page, Tx }
import server/http { Created }
import server/row_ids { Id }
import server/verbs { Verbs }
import ./access { Manager, Member, Stays }
import ./calendar { Date, Day, date_of }
import ./fields { bad_field }
import ./history { CustomerType, History, Rate, Refusal, Terms, Version }
import ./hotels { Paging }
import ./plans
import ./queries
import ./stay_rows

pub fn add_routes(edit router: http.Router<Text>) {
  router.change("POST /hotels/:hotel/stays", book)
  router.query("GET /hotels/:hotel/stays", list_stays)
  router.query("GET /hotels/:hotel/stays/:id", show_stay)
  router.change("POST /hotels/:hotel/stays/:id/changes", change)
  router.change("POST /hotels/:hotel/stays/:id/cancellation", cancel)
  router.change("POST /hotels/:hotel/stays/:id/reinstatement", reinstate)

  // A stay that has grown too large to change, or to report on, still has to be voided.
  router.with(http.Options { cpu: 10s, memory: 1 << 30 }, large => {
    large.change("POST /hotels/:hotel/stays/:id/void", void)
  })
}

// ## Showing a stay

// The hotel's confirmation number. It's kept in capitals, and no two of its stays share one,
// unless they've been voided.
type Reference = Text
  where 1 <= it.size <= 64 and it.bytes.all(byte => byte is '!'..='~'),
    "must be 1 to 64 ASCII characters, with no spaces"

data Stay is Row { id: Id<Stays>, reference: Text, entered_at: Moment, voided_on: Date? }

data TermsView is Json { check_in: Date, check_out: Date, customer_type: CustomerType, rate: Rate }

data VersionView { since: Date, until: Date?, terms: format.Flat<TermsView> }
VersionView is Json { writes_null = true }

data StayView {
  id: Id<Stays>,
  reference: Text,
  terms: format.Flat<TermsView>,
  booked_on: Date,
  canceled_on: Date?,
  voided_on: Date?,
  history: List<VersionView>,
}

StayView is Json { writes_null = true }

fn view_terms(terms: Terms) -> format.Flat<TermsView> {
  format.Flat(TermsView {
    check_in: date_of(terms.check_in),
    check_out: date_of(terms.check_out),
    customer_type: terms.customer_type,
    rate: terms.rate,
  })
}

fn view_version(version: Version) -> VersionView {
  VersionView {
    since: date_of(version.since),
    until: version.until.map(date_of),
    terms: view_terms(version.terms),
  }
}

fn Stay.view(self, history: History) -> StayView {
  StayView {
    id: @id,
    reference: @reference,
    terms: view_terms(history.latest().terms),
    booked_on: date_of(history.booked_on()),
    canceled_on: history.canceled_on().map(date_of),
    voided_on: @voided_on,
    history: history.versions.map(view_version),
  }
}

fn find(member: Member, edit tx: Tx, id: Int) -> (Stay, History) {
  plans.for_any_hotel(edit tx)
  stay = error.found(tx.find<Stay>(member.stays(), id))
  (stay, stay_rows.load(member, edit tx, [id])[0])
}

fn show_stay(member: Member, edit tx: Tx, id: Int) -> StayView {
  (stay, history) = find(member, edit tx, id)
  stay.view(history)
}

data Search is http.Query { reference: Reference? = none }

fn list_stays(
  member: Member,
  edit tx: Tx,
  request: http.Request,
  search: Search,
  paging: Paging,
) -> Page<StayView> {
  queries.take_only(request, queries.names<Search> + queries.names<Paging>)
  var stays = member.stays()
  if search.reference is some(reference) {
    stays = stays.where("reference = {reference.upper_ascii()}")
  }

  plans.for_any_hotel(edit tx)
  page = tx.page<Stay>(stays, "entered_at, id", paging.page())
  histories = stay_rows.load(member, edit tx, page.items.map(stay => stay.id.value))
  Page {
    items: List.filled_by(histories.size, i => page.items[i].view(histories[i])),
    next: page.next,
  }
}

// ## Recording

// An event happened today at the hotel, unless the clerk gives an earlier day.
fn event_day(member: Member, edit tx: Tx, field: Str, given: Date?) -> Day {
  today = hotels.today(hotels.find(member, edit tx))
  day = given?.day_number() else today
  if day > today { fail bad_field(field, "can't be in the future") }
  day
}

fn new_terms(check_in: Day, check_out: Day, customer_type: CustomerType, rate: Rate) -> Terms {
  if check_out <= check_in { fail bad_field("check_out", "must be after check_in") }

  Terms { check_in, check_out, customer_type, rate }
}

data NewStay is Json {
  reference: Reference,
  check_in: Date,
  check_out: Date,
  customer_type: CustomerType,
  rate: Rate,
  booked_on: Date? = none,
}

fn book(member: Member, edit tx: Tx, new: NewStay) -> Created<StayView> {
  terms =
    new_terms(new.check_in.day_number(), new.check_out.day_number(), new.customer_type, new.rate)
  day = event_day(member, edit tx, "booked_on", new.booked_on)

  // Otherwise old stays that were entered without their dates would all pass for late bookings. A
  // guest who walks in after midnight does book on the day that they leave.
  if day > terms.check_out {
    fail bad_field("booked_on", "must be given for a past stay, and not after check_out")
  }

  plans.for_any_hotel(edit tx)
  stay = tx.execute_one<Stay>("""
    insert into {member.stays()} (reference) values ({new.reference.upper_ascii()})
    on conflict (reference) where voided_on is null do nothing returning *
    """)
    else fail error.conflict("the hotel has a stay with that reference", code: "reference_taken")

  history = History.book(terms, day)
  stay_rows.save(member, edit tx, stay.id.value, [], history)
  Created(stay.view(history))
}

table conflict(refusal: Refusal) -> error.Error {
  :canceled            => error.conflict("the stay is canceled", code: "canceled")
  :not_canceled        => error.conflict("the stay isn't canceled", code: "not_canceled")
  :out_of_order        => error.conflict("that's before the stay's last event", code: "out_of_order")
  :ends_before_booking => error.conflict("check_out is before booked_on", code: "ends_before_booking")
}

fn find_to_change(member: Member, edit tx: Tx, id: Int) -> (Stay, History) {
  (stay, history) = find(member, edit tx, id)
  if stay.voided_on is not none { fail error.conflict("the stay is voided", code: "voided") }
  (stay, history)
}

fn record(
  member: Member,
  edit tx: Tx,
  id: Int,
  event: fn(edit History) fails Refusal | error.Error,
) -> StayView {
  (stay, before) = find_to_change(member, edit tx, id)
  var after = copy before
  event(edit after) catch Refusal(refusal) { fail conflict(refusal) }
  stay_rows.save(member, edit tx, id, before.versions, after)
  stay.view(after)
}

// What's left out stays as it is.
data Change is Json {
  check_in: Date? = none,
  check_out: Date? = none,
  customer_type: CustomerType? = none,
  rate: Rate? = none,
  changed_on: Date? = none,
}

fn Change.applied_to(self, terms: Terms) -> Terms {
  new_terms(
    @check_in?.day_number() else terms.check_in,
    @check_out?.day_number() else terms.check_out,
    @customer_type else terms.customer_type,
    @rate else terms.rate,
  )
}

fn change(member: Member, edit tx: Tx, id: Int, wanted: Change) -> StayView {
  day = event_day(member, edit tx, "changed_on", wanted.changed_on)
  record(member, edit tx, id, stay => stay.change(wanted.applied_to(stay.latest().terms), day))
}

data Cancellation is Json { canceled_on: Date? = none }

fn cancel(member: Member, edit tx: Tx, id: Int, wanted: Cancellation) -> StayView {
  day = event_day(member, edit tx, "canceled_on", wanted.canceled_on)
  record(member, edit tx, id, stay => stay.cancel(day))
}

data Reinstatement is Json { reinstated_on: Date? = none }

fn reinstate(member: Member, edit tx: Tx, id: Int, wanted: Reinstatement) -> StayView {
  day = event_day(member, edit tx, "reinstated_on", wanted.reinstated_on)
  record(member, edit tx, id, stay => stay.reinstate(stay.latest().terms, day))
}

// A void can't be backdated, so its body has no fields.
data Void is Json {}

// Marks a stay as entered by mistake. Its history is kept as it is, but no report reads it.
fn void(manager: Manager, edit tx: Tx, id: Int, _body: Void) -> StayView {
  member = manager.member
  (before, history) = find_to_change(member, edit tx, id)
  after = Stay { ..before, voided_on: date_of(hotels.today(hotels.find(member, edit tx))) }
  tx.save(member.stays(), before, after)
  after.view(history)
}
