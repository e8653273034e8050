// The promises as sentences, and the editor for their conditions. Each edit takes effect at once.
import icons { Icon }
import locale
import ../desk
import ../rules/minutes { length_text }
import ../rules/promise { Promise }
import ../rules/ticket { Hold, Trigger }
import ./allowance_field { AllowanceField }
import ./clauses { Clauses }
import ./picker { Picker }

var editing_id: Int? = none

pub view Promises() {
  fn add() {
    desk.change(book => book.add_promise())
    @editing_id = desk.book.promises.last()?.id
    Window.focus("promise-name")
  }

  for terms in desk.book.promises {
    is_editing = terms.id == @editing_id
    <section class="promise" aria-label={terms.name}>
      <header class="row">
        <h2>{terms.name}</h2>
        <button
          class="small end"
          aria-label="{if is_editing { "Done with" } else { "Edit" }} {terms.name}"
          on.click={@editing_id = if is_editing { none } else { terms.id }}
        >
          if is_editing {
            <Icon name={icons.check}/>"Done"
          } else {
            <Icon name={icons.pencil}/>"Edit"
          }
        </button>
      </header>
      for warning in terms.warnings() { <p class="alert warning">{warning}</p> }
      if is_editing { <Editor terms={terms}/> } else { <Summary terms={terms}/> }
    </section>
  }
  <button on.click={add()}><Icon name={icons.plus}/>"Add a promise"</button>
}

view Summary(terms: Promise) {
  <dl class="conditions">
    <Condition verb="Starts" joint="when" phrases={phrases_of(terms.starts_on)}/>
    <Condition verb="Pauses" joint="while" phrases={hold_phrases(terms.pauses_while)}/>
    if terms.least_after_pause is some(least) {
      <dt>"Leaves"</dt><dd>"at least {length_text(least)} after a pause"</dd>
    }
    <Condition verb="Stops" joint="when" phrases={phrases_of(terms.stops_on)}/>
    <Condition verb="Restarts" joint="when" phrases={phrases_of(terms.restarts_on)}/>
    if terms.carries_on { <dt>"Keeps"</dt><dd>"its count when it's started again"</dd> }
    if not terms.follows_urgency {
      <dt>"Keeps"</dt><dd>"its target when the urgency changes"</dd>
    }
  </dl>
  <ol class="targets">
    for clause in terms.clauses {
      <li><span>{clause.scope_text()}</span><b>{clause.target.text()}</b></li>
    }
  </ol>
}

view Condition(verb: Str, joint: Str, phrases: [Text]) {
  if phrases.is_empty() { return }
  <dt>{verb}</dt>
  <dd>"{joint} {locale.list(phrases, list_type: :disjunction)}"</dd>
}

view Editor(terms: Promise) {
  fn rename(name: Str) {
    if not name.is_blank() { desk.change_promise(terms.id, it => it.name = name.trim()) }
  }

  fn set_pauses(phrases: [Text]) {
    desk.change_promise(
      terms.id,
      it => it.pauses_while = Hold.all.filter(hold => phrases.has(hold.phrase)),
    )
  }

  <label>"Name" <input id="promise-name" value={terms.name} on.change={rename(value)}/></label>
  <Triggers
    label="Starts when"
    chosen={terms.starts_on}
    on.change={desk.change_promise(terms.id, it => it.starts_on = value)}
  />
  <div class="field">
    <span>"Pauses while"</span>
    <Picker
      label="Pauses while"
      chosen={hold_phrases(terms.pauses_while)}
      offered={hold_phrases(Hold.all)}
      when_empty="Never"
      on.change={set_pauses(value)}
    />
  </div>
  <div class="field">
    <span>"After a pause, leave at least"</span>
    <AllowanceField
      label="After a pause, leave at least"
      allowance={terms.least_after_pause}
      is_optional={true}
      on.change={desk.change_promise(terms.id, it => it.least_after_pause = value)}
      on.clear={desk.change_promise(terms.id, it => it.least_after_pause = none)}
    />
    <small class="muted">"Such as 1h. Leave it blank to give no extra time."</small>
  </div>
  <Triggers
    label="Stops when"
    chosen={terms.stops_on}
    on.change={desk.change_promise(terms.id, it => it.stops_on = value)}
  />
  <Triggers
    label="Restarts from zero when"
    chosen={terms.restarts_on}
    on.change={desk.change_promise(terms.id, it => it.restarts_on = value)}
  />
  <label>
    <input
      type="checkbox"
      role="switch"
      checked={terms.carries_on}
      on.change={desk.change_promise(terms.id, it => it.carries_on = checked)}
    />
    "A stopped clock keeps its count when it's started again"
  </label>
  <label>
    <input
      type="checkbox"
      role="switch"
      checked={terms.follows_urgency}
      on.change={desk.change_promise(terms.id, it => it.follows_urgency = checked)}
    />
    "A change of urgency chooses the target afresh"
  </label>
  <Clauses terms={terms}/>
  <button
    class="ghost danger"
    on.click={desk.change(book => book.promises.retain(it => it.id != terms.id))}
  >
    <Icon name={icons.trash_2}/>"Remove this promise"
  </button>
}

view Triggers(label: Str, chosen: [Trigger], on.change: List<Trigger>) {
  <div class="field">
    <span>{label}</span>
    <Picker
      label={label}
      chosen={phrases_of(chosen)}
      offered={phrases_of(ticket.triggers)}
      when_empty="Never"
      on.change={on.change(ticket.triggers.filter(trigger => value.has(trigger.phrase())))}
    />
  </div>
}

fn phrases_of(triggers: [Trigger]) -> List<Text> { triggers.map(trigger => trigger.phrase()) }
fn hold_phrases(holds: [Hold]) -> List<Text> { holds.map(hold => Text(hold.phrase)) }
