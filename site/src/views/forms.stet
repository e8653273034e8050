// The dialogs in which tickets and their events are entered.
import text_search
import unicode
import zone { LocalTime }
import widgets/combobox { Combobox }
import ../desk
import ../navigation
import ../rules/casebook { Listed, Refusal }
import ../rules/line_breaks
import ../rules/office { OfficeId, main_office }
import ../rules/ticket { Change, Event, Ticket, Urgency }
import ./form_parts { FormDialog, TimeField, instant_of }
import ./present { save_and_warn }

// Each holds the ticket or the event as it was when the dialog opened.
pub type Form = new_ticket(Ticket) | details(Ticket) | event(Ticket, Listed?)

var open_form: Form? = none

pub fn open(take form: Form) { @open_form = form }

// The page draws this outside its layout, so that what's typed outlasts any change behind it.
pub view OpenForm() {
  fn close() { @open_form = none }

  form = @open_form else return

  match form {
    :new_ticket(blank) => <TicketDialog start={blank} is_new={true} on.close={close()}/>
    :details(history) => <TicketDialog start={history} is_new={false} on.close={close()}/>
    :event(history, listed) => <EventDialog
      history={history}
      replacing={listed}
      on.close={close()}
    />
  }
}

// For the customer's words, since an <input> would drop their line breaks. While there's only one
// line, Enter saves the form, as it does in the other fields.
view WordsField(label: Str, edit text: Text, on.enter) {
  fn press_enter(key: KeyEvent) {
    if line_breaks.has_several_lines(@text) { return }
    key.prevent_default()
    on.enter()
  }

  <label>
    {label}
    <textarea
      class="words"
      rows={@text.lines().size.clamp(1, 10)}
      value={edit @text}
      on.keydown.enter={press_enter(event)}
    ></textarea>
  </label>
}

// A new handover starts out as one that would move the ticket.
fn receiver_in(history: Ticket, change: Change) -> OfficeId {
  if change is :handed_over(id) { return id }
  desk.offices.first_where(it => it.id != history.latest_office())?.id else main_office
}

view OfficeField(label: Str, edit id: OfficeId) {
  <label>
    {label}
    <select value={edit @id}>
      for place in desk.offices { <option value="{place.id}">{place.name}</option> }
      if not desk.book.has_office(@id) { <option value="{@id}">"(removed)"</option> }
    </select>
  </label>
}

view EventDialog(history: Ticket, replacing: Listed?, on.close) {
  var first = replacing?.event
    else Event { at: history.last_event_at(), change: :did(:agent_replied) }
  var receiver = receiver_in(history, @first.change)
  var position: Int =
    ticket.changes(@receiver).find(@first.change) else panic("every change is listed")
  var local: LocalTime? = desk.wall.local(@first.at)
  var note = @first.note
  var problem: Text? = none

  live choices = ticket.changes(@receiver)
  live change = @choices[@position]

  fn save(reference: Str, listed: Listed?) {
    entered = Event {
      at: instant_of(@local, @first.at),
      change: @change,
      note: line_breaks.tidied(line_breaks.retyped(@note, @first.note)),
    }

    save_and_warn(book => book.save_event(reference, entered, listed))
    on.close()
  }

  fn submit() {
    save(history.reference, replacing) catch refusal { @problem = refusal.message }
  }

  <FormDialog
    title={if replacing is none { "New event" } else { "Edit the event" }}
    accept="Save"
    problem={@problem}
    on.submit={submit()}
    on.close={on.close()}
  >
    <label>
      "What happened"
      <select value={edit @position}>
        for i, choice in @choices key i {
          if choice is not :handed_over(_) or desk.has_several_offices or i == @position {
            <option value="{i}">{choice.label()}</option>
          }
        }
      </select>
    </label>
    if @change is :handed_over(_) { <OfficeField label="To" id={edit @receiver}/> }
    <TimeField label="When" local={edit @local}/>
    <WordsField label="Note" text={edit @note} on.enter={submit()}/>
  </FormDialog>
}

view TicketDialog(start: Ticket, is_new: Bool, on.close) {
  var draft = start
  var local: LocalTime? = desk.wall.local(start.opened_at)
  var problem: Text? = none

  fn save() {
    details = Ticket {
      ..@draft,
      reference: unicode.trim(@draft.reference),
      subject: line_breaks.retyped(@draft.subject, start.subject),
      customer: line_breaks.retyped(@draft.customer, start.customer),
      plan: unicode.trim(@draft.plan),
      opened_at: instant_of(@local, start.opened_at),
    }

    if details.reference.is_empty() or details.plan.is_empty() {
      fail Refusal { message: "A ticket needs a reference and a plan." }
    }

    replacing: Ticket? = if is_new { none } else { start }
    save_and_warn(book => book.save_ticket(details, replacing))
    on.close()
    navigation.choose(details.reference)
  }

  fn submit() {
    save() catch refusal { @problem = refusal.message }
  }

  <FormDialog
    title={if is_new { "New ticket" } else { "Edit the ticket" }}
    accept="Save"
    problem={@problem}
    on.submit={submit()}
    on.close={on.close()}
  >
    <WordsField label="Subject" text={edit @draft.subject} on.enter={submit()}/>
    <div class="pair">
      <label>"Reference" <input value={edit @draft.reference}/></label>
      <WordsField label="Customer" text={edit @draft.customer} on.enter={submit()}/>
      <PlanField plan={edit @draft.plan}/>
      <label>
        "Urgency at opening"
        <select value={edit @draft.urgency}>
          for urgency in Urgency.all { <option value={urgency.name}>{urgency.label}</option> }
        </select>
      </label>
    </div>
    if desk.has_several_offices or @draft.office != main_office {
      <OfficeField label="Opens in" id={edit @draft.office}/>
    }
    <TimeField label="Opened" local={edit @local}/>
  </FormDialog>
}

view PlanField(edit plan: Text) {
  live matches = desk.plans.filter(it => desk.plans.has(@plan) or text_search.contains(it, @plan))

  <div class="field">
    <span>"Plan"</span>
    <Combobox
      aria-label="Plan"
      text={@plan}
      options={@matches}
      on.input={@plan = value}
      on.pick={@plan = value}
    >
      view row(name) { {name} }
    </Combobox>
  </div>
}
