// Everything that a manager has entered, and the ways in which it can be changed.
import json { Json }
import unicode
import ./minutes { Instant }
import ./office { Office, OfficeId, main_office }
import ./promise { Clause, Promise }
import ./ticket { Event, Ticket }

part proofs/casebook

// Only this file can change the tickets and the offices, so its claims cover every edit of them.
// `office` is the main one.
pub type Casebook {
  pub readonly office: Office,
  pub readonly other_offices: List<Office> = [],
  pub promises: List<Promise>,
  pub readonly tickets: List<Ticket>,
  pub as_of: Instant,
}
  claim every pub method {
    if are_in_order(old @tickets) { are_in_order(@tickets) }
  }
  // No ticket is left naming an office that isn't there.
  claim every pub method {
    if stay_within(old @tickets, old @office, old @other_offices) {
      stay_within(@tickets, @office, @other_offices)
    }
  }

pub Casebook is Json

// Why a change wasn't made, in words for the person who asked for it.
pub data Refusal { message: Text }

// The claims about replays are for histories that are in order, so every change has to keep this.
pub spec fn are_in_order(tickets: [Ticket]) -> Bool {
  every it in tickets { it.is_in_order() }
}

// The tickets open in these offices, and are handed to no other.
pub spec fn stay_within(tickets: [Ticket], main: Office, others: [Office]) -> Bool {
  every it in tickets {
    is_among(it.office, main, others) and every event in it.events {
      if event.change is :handed_over(id) { is_among(id, main, others) }
    }
  }
}

spec fn is_among(id: OfficeId, main: Office, others: [Office]) -> Bool {
  main.id == id or any it in others { it.id == id }
}

pub fn Casebook.new(
  take place: Office,
  take promises: List<Promise>,
  take tickets: List<Ticket>,
  as_of: Instant,
) -> Casebook {
  proved require are_in_order(tickets)

  Casebook { office: place, promises, tickets, as_of }
}

// Reads a saved casebook, which may have been edited by hand.
pub fn read_json(text: Str) -> Casebook? {
  claim if result is some(found) {
    are_in_order(found.tickets) and stay_within(found.tickets, found.office, found.other_offices)
  }

  book = try json.try_decode<Casebook>(text)
  if book.is_sound() { book } else { none }
}

fn Casebook.is_sound(self) -> Bool {
  claim if result {
    are_in_order(@tickets) and stay_within(@tickets, @office, @other_offices)
  }

  are_distinct(@tickets.map(it => it.reference))
    and are_distinct(@promises.map(it => it.id))
    and @office.id == main_office
    and are_distinct(@offices().map(it => it.id))
    and are_distinct(@offices().map(it => unicode.name_key(it.name)))
    and @offices().all(it => not unicode.trim(it.name).is_empty())
    and @offices().all(it => are_distinct(it.holidays.map(holiday => holiday.date)))
    and @promises.all(it => are_distinct(it.clauses.map(clause => clause.id)))
    and @has_offices_of(@tickets)
    and @tickets.all(
      it => it.time_problem() is none and it.events == it.events.sorted_by(event => event.at)
    )
}

fn are_distinct<T: Key + Copy + Owned>(keys: [T]) -> Bool { Set.of(keys).size == keys.size }

pub fn Casebook.last_event_at(self) -> Instant? { @tickets.map(it => it.last_event_at()).max() }

// The time at which open tickets are judged, which is never before something that has happened.
pub fn Casebook.present(self) -> Instant {
  claim result >= @as_of
  claim every it in @tickets {
    if it.is_in_order() {
      it.opened_at <= result and every event in it.events { event.at <= result }
    }
  }

  max(@as_of, @last_event_at() else @as_of)
}

// The present hasn't gone back, and only an event can have moved it on.
pub spec fn Casebook.keeps_time_with(self, earlier: Casebook) -> Bool {
  @as_of <= earlier.present() <= @present()
}

// Every plan that a clause or a ticket names.
pub fn Casebook.plans(self) -> List<Text> {
  in_clauses = @promises.flat_map(it => it.clauses.flat_map(clause => clause.plans))
  var plans = List<Text>()
  for plan in in_clauses + @tickets.map(it => it.plan) {
    if not plans.any(known => promise.is_same_plan(known, plan)) { plans.push(plan) }
  }

  plans.sorted()
}

// A new promise works as it stands, so that there's something to see while it's being edited.
pub fn Casebook.add_promise(edit self) {
  id = (@promises.map(it => it.id).max() else 0) + 1
  @promises.push(Promise {
    id,
    name: "Promise {id}",
    starts_on: [:opened],
    stops_on: [:did(:solved)],
    clauses: [Clause { id: 1, target: promise.usual_target }],
  })
}

// The main office comes first.
pub fn Casebook.offices(self) -> List<Office> { [@office] + @other_offices }

pub fn Casebook.add_office(edit self, name: Str) {
  id = (@offices().map(it => it.id).max() else main_office) + 1
  @other_offices.push(Office {
    id,
    name: @checked_name(id, name),
    zone_name: @office.zone_name,
    shifts: office.nine_to_five(),
  })
}

pub fn Casebook.rename_office(edit self, id: OfficeId, name: Str) {
  claim @differs_only_in_office(old self, id)

  checked = @checked_name(id, name)
  if edit @office_with(id) is some(found) { found.name = checked }
}

// Gives the office that has `place`'s id its week, holidays and zone.
pub fn Casebook.set_hours(edit self, place: Office) {
  claim @differs_only_in_office(old self, place.id)

  edit found = @office_with(place.id) else return
  found = Office { ..place, name: found.name }
}

pub fn Casebook.remove_office(edit self, id: OfficeId) {
  claim fails == (id == (old @office).id or any it in old @tickets { it.names(id) })
  claim if fails { identical(self, old self) } else { not @has_office(id) }

  if id == @office.id {
    fail Refusal { message: "The main office can't be removed." }
  }

  naming = @tickets.count(it => it.names(id))
  if naming > 0 {
    fail Refusal {
      message: "This office can't be removed, since {naming.with_noun("ticket names", "tickets name")} it.",
    }
  }

  @other_offices.retain(it => it.id != id)
}

pub fn Casebook.has_office(self, id: OfficeId) -> Bool {
  @office.id == id or @other_offices.any(it => it.id == id)
}

fn Casebook.has_offices_of(self, tickets: [Ticket]) -> Bool {
  claim result == stay_within(tickets, @office, @other_offices)

  tickets.all(
    it => @has_office(it.office) and it.events.all(event => {
      if event.change is :handed_over(id) { @has_office(id) } else { true }
    })
  )
}

// Another tab can remove an office after it has been chosen here.
const office_is_gone = Refusal { message: "That office has been removed." }

pub spec fn Casebook.differs_only_in_office(self, other: Casebook, id: OfficeId) -> Bool {
  identical(self, Casebook { ..other, office: @office, other_offices: @other_offices })
    and office.differ_only_in(@offices(), other.offices(), id)
}

fn Casebook.office_with(self, id: OfficeId) -> edit Office? {
  if @office.id == id { return @office }
  @other_offices.first_where(it => it.id == id)
}

fn Casebook.checked_name(self, id: OfficeId, typed: Str) -> Text {
  name = unicode.trim(typed)
  if name.is_empty() { fail Refusal { message: "An office needs a name." } }
  if office.named(@offices().filter(it => it.id != id), name) is some(other) {
    fail Refusal { message: "There's already an office called {other.name}." }
  }

  name
}

// What the form for a new ticket starts with.
pub fn Casebook.blank_ticket(self) -> Ticket {
  highest = @tickets.filter_map(it => u32.of(try it.reference.to_int())).max() else 0
  plan = @plans().first() else ""
  Ticket { reference: "{Int(highest) + 1}", plan, urgency: :normal, opened_at: @present() }
}

fn Casebook.position_of(self, reference: Str) -> Size {
  @tickets.find_where(it => it.reference == reference)
    else fail Refusal { message: "That ticket has been removed." }
}

// Adds a ticket with no events, or gives these details to the one that it's `replacing`, which
// keeps its own. `replacing` is that ticket as it was when someone began to edit it.
pub fn Casebook.save_ticket(edit self, details: Ticket, replacing: Ticket?) {
  claim @keeps_time_with(old self)
  claim if fails { identical(self, old self) }

  claim if succeeds {
    any it in @tickets { it == Ticket { ..details, events: it.events } }
  }

  // Nothing is lost but the details that the editor saw.
  claim if succeeds {
    if replacing is some(seen) {
      @tickets.size == (old @tickets).size and every i, before in old @tickets {
        @tickets[i] == before
          or (before == Ticket { ..seen, events: before.events }
            and @tickets[i] == Ticket { ..details, events: before.events })
      }
    } else {
      @tickets == old @tickets + [Ticket { ..details, events: [] }]
    }
  }

  if replacing?.reference != details.reference
      and @tickets.any(it => it.reference == details.reference) {
    fail Refusal { message: "There's already a ticket {details.reference}." }
  }

  if not @has_office(details.office) { fail office_is_gone }
  seen = replacing else return @set_tickets(@tickets + [Ticket { ..details, events: [] }])
  position = @position_of(seen.reference)
  events = @tickets[position].events
  if @tickets[position] != (Ticket { ..seen, events }) {
    fail Refusal { message: "This ticket has been changed in another tab." }
  }

  @replace_ticket(position, Ticket { ..details, events })
}

pub fn Casebook.remove_ticket(edit self, reference: Str) {
  claim @keeps_time_with(old self)
  claim @tickets == (old @tickets).filter(it => it.reference != reference)

  @set_tickets(@tickets.filter(it => it.reference != reference))
}

pub fn Casebook.remove_all_tickets(edit self) {
  claim @keeps_time_with(old self)

  @set_tickets([])
}

// Each takes the place of any ticket with its reference.
pub fn Casebook.merge_tickets(edit self, incoming: [Ticket]) {
  proved require are_in_order(incoming)
  claim @keeps_time_with(old self)

  // No ticket is dropped, whether it was here or is coming in.
  claim if succeeds {
    every given in old @tickets + incoming {
      any it in @tickets { it.reference == given.reference }
    }
  }

  claim fails == not stay_within(incoming, @office, @other_offices)
  claim if fails { identical(self, old self) }

  if not @has_offices_of(incoming) { fail office_is_gone }
  var merged = Map<Text, Ticket>()
  all = @tickets + incoming
  for i, it in all {
    invariant every done in all[..i] { merged.has(done.reference) }
    invariant every reference, kept in merged { kept.reference == reference and all.has(kept) }

    merged[it.reference] = it
  }

  @set_tickets(merged.values())
}

// The present moves to the last of their events, since nothing is known of what came after.
pub fn Casebook.replace_tickets(edit self, incoming: [Ticket]) {
  proved require are_in_order(incoming)
  claim fails == not stay_within(incoming, @office, @other_offices)
  claim if fails { identical(self, old self) } else { @tickets == incoming }

  if not @has_offices_of(incoming) { fail office_is_gone }
  @tickets = incoming
  @as_of = @last_event_at() else @as_of
}

// An event as it was when someone began to edit it.
pub data Listed { position: Size, event: Event }

// A new event goes after any others of the same minute.
pub fn Casebook.save_event(edit self, reference: Str, event: Event, replacing: Listed?) {
  claim @keeps_time_with(old self)
  claim if fails { identical(self, old self) }
  claim if succeeds {
    any it in @tickets { it.reference == reference and it.events.has(event) }
  }

  // No history changes but that ticket's, in the minutes that this event leaves and enters.
  claim @differs_only_in_events(old self, reference)
  claim every i, before in old @tickets {
    every minute: Int {
      if before.is_in_order() and minute != event.at and minute != replacing?.event.at {
        @tickets[i].events_at(minute) == before.events_at(minute)
      }
    }
  }

  // An edit neither doubles an event nor drops another of its minute.
  claim if succeeds and (old @tickets).find_where(it => it.reference == reference) is some(i) {
    @tickets[i].events.size == (old @tickets)[i].events.size + if replacing is none { 1 } else { 0 }
  }

  // A new event is accepted if its time is possible, and any office that it names is there.
  claim if replacing is none
      and (old @tickets).find_where(it => it.reference == reference) is some(i) {
    before = (old @tickets)[i]
    if fails {
      before.time_problem() is not none
        or not 0 <= event.at - before.opened_at <= minutes.year
        or (event.change is :handed_over(id) and not @has_office(id))
    } else if before.is_in_order() {
      @tickets[i].events_at(event.at) == before.events_at(event.at) + [event]
    }
  }

  if event.change is :handed_over(id) and not @has_office(id) { fail office_is_gone }
  position = @position_of(reference)
  var changed = @tickets[position]
  match replacing {
    none => changed.events.push(event)
    some(listed) if changed.events.get(listed.position) == listed.event =>
      changed.events[listed.position] = event
    some(_) => fail Refusal { message: "This history has been changed in another tab." }
  }

  put_in_order(edit changed.events, proof_only(replacing?.position else (changed.events.size - 1)))

  // The events are sorted, and one that comes before the opening is refused.
  prove if changed.time_problem() is none { changed.is_in_order() }
  @replace_ticket(position, changed)
}

// Sorts events that are in order but for the one at `moved`.
fn put_in_order(edit events: List<Event>, moved: ProofOnly<Int>) {
  proved require 0 <= moved < events.size
  spec event = (old events)[moved]
  spec others = (old events)[..moved] + (old events)[moved + 1..]
  spec is_nearly_sorted = every j in 0..others.size {
    every i in 0..j { others[i].at <= others[j].at }
  }

  claim every minute: Int {
    if is_nearly_sorted and (minute != event.at or moved == others.size) {
      ticket.in_minute(events, minute) == ticket.in_minute(others + [event], minute)
    }
  } by {
    sort_keeps_minutes(events, others, moved, event, minute)
  }

  events.sort_by(it => it.at)
}

pub fn Casebook.remove_event(edit self, reference: Str, listed: Listed) {
  claim @keeps_time_with(old self)

  claim @differs_only_in_events(old self, reference)
  claim every i, before in old @tickets {
    every minute: Int {
      minute == listed.event.at or @tickets[i].events_at(minute) == before.events_at(minute)
    }
  }

  // Just that event goes, and not the others of its minute.
  claim if (old @tickets).find_where(it => it.reference == reference) is some(i) {
    before = (old @tickets)[i].events
    @tickets[i].events
      == if before.get(listed.position) == listed.event {
        before[..listed.position] + before[listed.position + 1..]
      } else {
        before
      }
  }

  var tickets = @tickets
  edit found = tickets.first_where(it => it.reference == reference) else return
  if found.events.get(listed.position) == listed.event { found.events.remove(listed.position) }
  @set_tickets(tickets)
}

pub spec fn Casebook.differs_only_in_events(self, other: Casebook, reference: Str) -> Bool {
  identical(self, Casebook { ..other, tickets: @tickets, as_of: @as_of })
    and @tickets.size == other.tickets.size
    and every i, it in other.tickets {
      @tickets[i]
        == if it.reference == reference { Ticket { ..it, events: @tickets[i].events } } else { it }
    }
}

fn Casebook.replace_ticket(edit self, position: Size, take changed: Ticket) {
  claim if succeeds and are_in_order(old @tickets) and changed.is_in_order() {
    are_in_order(@tickets)
  }

  if changed.time_problem() is some(problem) { fail Refusal { message: problem.message } }
  var tickets = @tickets
  tickets[position] = changed
  @set_tickets(tickets)
}

// The present stays when the event that it rested on goes, or other tickets would lose misses.
fn Casebook.set_tickets(edit self, take tickets: List<Ticket>) {
  claim @keeps_time_with(old self)
  claim identical(self, Casebook { ..old self, tickets, as_of: @as_of })

  present = @present()
  @tickets = tickets
  if @present() < present { @as_of = present }
}
