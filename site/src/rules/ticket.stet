// A ticket's history, and the state that it leaves the ticket in after each event.
import ./minutes { Instant }
import ./office { Office, OfficeId, main_office, shown_name, with_id }

part proofs/ticket

pub table Urgency | label: Str {
  low             | "Low"
  normal          | "Normal"
  high            | "High"
  urgent          | "Urgent"
}

// A state that may pause a clock. A ticket can be in several at once.
pub table Hold | label: Str                 | phrase: Str {
  customer     | "Waiting for the customer" | "waiting for the customer"
  supplier     | "Waiting for a supplier"   | "waiting for a supplier"
  agreed       | "On an agreed hold"        | "on an agreed hold"
  solved       | "Marked solved"            | "marked solved"
}

pub table Action    | label: Str                 | phrase: Str {
  customer_wrote    | "Customer wrote"           | "the customer writes"
  auto_replied      | "Automatic reply"          | "an automatic reply is sent"
  assigned          | "Assigned"                 | "it's assigned"
  agent_replied     | "Agent replied"            | "an agent replies"
  asked_customer    | "Agent asked the customer" | "an agent asks the customer"
  sent_to_supplier  | "Sent to a supplier"       | "it's sent to a supplier"
  supplier_answered | "Supplier answered"        | "a supplier answers"
  hold_began        | "Agreed hold began"        | "an agreed hold begins"
  hold_ended        | "Agreed hold ended"        | "an agreed hold ends"
  solved            | "Solved"                   | "it's solved"
  reopened          | "Reopened"                 | "it's reopened"
}

pub type Change = did(Action) | set_urgency(Urgency) | handed_over(OfficeId)

// Every kind of change, with the handover going to `receiver`.
pub fn changes(receiver: OfficeId) -> List<Change> {
  Action.all.map(action => Change.did(action))
    + Urgency.all.map(urgency => Change.set_urgency(urgency))
    + [Change.handed_over(receiver)]
}

pub fn Change.label(self) -> Text {
  match self {
    :did(action) => action.label
    :set_urgency(urgency) => "Urgency set to {urgency.name}"
    :handed_over(_) => "Handed over"
  }
}

pub data Event { at: Instant, change: Change, note: Text = "" }

// What a clock's conditions listen for.
pub type Trigger = opened | did(Action) | urgency_raised | urgency_lowered | handed_over

pub const triggers: List<Trigger> = [Trigger.opened]
  + Action.all.map(action => Trigger.did(action))
  + [Trigger.urgency_raised, Trigger.urgency_lowered, Trigger.handed_over]

// This finishes the sentence "The clock starts when…".
pub fn Trigger.phrase(self) -> Text {
  match self {
    :opened => "the ticket is opened"
    :did(action) => action.phrase
    :urgency_raised => "its urgency is raised"
    :urgency_lowered => "its urgency is lowered"
    :handed_over => "it's handed over"
  }
}

pub fn Trigger.label(self) -> Text {
  match self {
    :opened => "ticket opened"
    :did(action) => action.label.lower_ascii()
    :urgency_raised => "urgency raised"
    :urgency_lowered => "urgency lowered"
    :handed_over => "handed over"
  }
}

pub data Standing { urgency: Urgency, office: OfficeId, holds: List<Hold> = [] }

// Returns none for an urgency that's set to what it was, a handover to the office that has the
// ticket, a reopening of a ticket that isn't solved, and an agreed hold that begins while one is in
// force or ends while none is. Any other event is a trigger each time, even if it's a doubled
// record.
pub fn Standing.apply(edit self, change: Change) -> Trigger? {
  claim @urgency == if change is :set_urgency(urgency) { urgency } else { old @urgency }
  claim @office == if change is :handed_over(next) { next } else { old @office }
  claim (result is none)
    == (change == :set_urgency(old @urgency)
      or change == :handed_over(old @office)
      or (change == :did(:reopened) and not (old @holds).has(:solved))
      or (change == :did(:hold_began) and (old @holds).has(:agreed))
      or (change == :did(:hold_ended) and not (old @holds).has(:agreed)))

  // Each hold lasts from the event that begins it until one that ends it, whatever the others do.
  claim every hold: Hold {
    @holds.has(hold)
      == if result is some(:did(action)) {
        action == hold.beginning() or ((old @holds).has(hold) and not hold.is_ended_by(action))
      } else {
        (old @holds).has(hold)
      }
  }

  match change {
    :set_urgency(urgency) => {
      before = replace(edit @urgency, urgency)
      if urgency == before { return none }
      if Int(urgency) > Int(before) { :urgency_raised } else { :urgency_lowered }
    }
    :handed_over(next) => if replace(edit @office, next) == next { none } else { :handed_over }
    :did(action) => {
      if action == :reopened and not @holds.has(:solved) { return none }
      if action == :hold_began and @holds.has(:agreed) { return none }
      if action == :hold_ended and not @holds.has(:agreed) { return none }
      @holds = Hold.all.filter(hold => is_held_after(hold, action) else @holds.has(hold))
      :did(action)
    }
  }
}

pub spec fn Hold.beginning(self) -> Action {
  match self {
    :customer => :asked_customer
    :supplier => :sent_to_supplier
    :agreed => :hold_began
    :solved => :solved
  }
}

pub spec fn Hold.is_ended_by(self, action: Action) -> Bool {
  match self {
    :customer => action is :customer_wrote | :solved | :reopened
    :supplier => action is :supplier_answered | :solved | :reopened
    :agreed => action is :hold_ended | :solved | :reopened
    :solved => action is :reopened
  }
}

// Gives none if the action leaves the hold as it was.
table is_held_after(hold: Hold, action: Action) -> Bool? {
  :customer | :asked_customer      => true
  :customer | :customer_wrote      => false
  :supplier | :sent_to_supplier    => true
  :supplier | :supplier_answered   => false
  :agreed   | :hold_began          => true
  :agreed   | :hold_ended          => false
  :solved   | :solved              => true
  _         | :solved or :reopened => false
  _         | _                    => none
}

// `urgency` and `office` are what the ticket was opened with. The casebook keeps `events` in order
// of time.
pub data Ticket {
  reference: Text,
  subject: Text = "",
  customer: Text = "",
  plan: Text,
  urgency: Urgency,
  office: OfficeId = main_office,
  opened_at: Instant,
  events: List<Event> = [],
}

pub fn Ticket.opening(self) -> Standing { Standing { urgency: @urgency, office: @office } }

// Whether the ticket opens in this office, or is ever handed to it.
pub fn Ticket.names(self, id: OfficeId) -> Bool {
  @office == id or @events.any(event => event.change == :handed_over(id))
}

pub spec fn Ticket.is_in_order(self) -> Bool {
  every later, event in @events {
    @opened_at <= event.at and every earlier in 0..later { @events[earlier].at <= event.at }
  }
}

// A minute belongs to the office of the last handover in or before it, or else to the first office.
pub spec fn Ticket.office_at(self, minute: Int) -> OfficeId {
  office_after(@office, @events, minute)
}

pub spec fn office_after(first: OfficeId, events: [Event], minute: Int) -> OfficeId {
  last = events.last() else return first
  if last.at <= minute and last.change is :handed_over(to) { return to }
  office_after(first, events[..events.size - 1], minute)
}

pub spec fn Ticket.events_at(self, minute: Int) -> [Event] { in_minute(@events, minute) }

pub spec fn in_minute(events: [Event], minute: Int) -> [Event] {
  events.filter(event => event.at == minute)
}

pub table TimeProblem | message: Str {
  before_opening      | "An event can't come before its ticket was opened."
  too_late            | "An event has to be within a year of its ticket's opening."
}

pub fn Ticket.time_problem(self) -> TimeProblem? {
  if @events.any(event => event.at < @opened_at) { return :before_opening }
  if @events.any(event => event.at > @opened_at + minutes.year) { return :too_late }
  none
}

pub fn Ticket.last_event_at(self) -> Instant {
  @events.map(event => event.at).max() else @opened_at
}

pub fn Ticket.latest_urgency(self) -> Urgency {
  for event in reverse @events {
    if event.change is :set_urgency(urgency) { return urgency }
  }

  @urgency
}

pub fn Ticket.latest_office(self) -> OfficeId {
  for event in reverse @events {
    if event.change is :handed_over(id) { return id }
  }

  @office
}

pub fn Ticket.title(self) -> Text { "#{@reference} {@subject}".trim() }

// A line of a ticket's history as it's shown, where the opening is number 1.
pub data Entry { key number: Int, at: Int, label: Text }

pub fn Ticket.entries(self, offices: [Office]) -> List<Entry> {
  place = shown_name(offices, @office).map(name => " in {name}") else ""
  var entries: List<Entry> = [
    Entry { number: 1, at: @opened_at, label: "Opened as {@urgency.name}{place}" },
  ]
  for event in @events {
    var label = event.change.label()
    if event.change is :handed_over(id) { label.add(" to {with_id(offices, id).name}") }
    entries.push(Entry { number: entries.size + 1, at: event.at, label })
  }

  entries
}
