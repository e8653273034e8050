// The editor for a promise's clauses, and the grid of targets that they come to.
import fields
import icons { Icon }
import extra/data_table
import extra/sortable { Sortable }
import ../desk
import ../rules/minutes { length_text }
import ../rules/promise { Clause, Hours, Promise }
import ../rules/ticket { Urgency }
import ./allowance_field { AllowanceField }
import ./picker { Picker }
import ./remove_button { RemoveButton }

pub view Clauses(terms: Promise) {
  <div class="field">
    <span>"Clauses"</span>
    <small class="muted">
      "The first that fits a ticket sets its target. Drag them into order."
    </small>
  </div>
  <Sortable
    class="clauses"
    items={terms.clauses}
    id={clause => clause.id}
    name={clause => clause.scope_text()}
    label="Clauses"
    by_handle_only={true}
    on.move={desk.change_promise(terms.id, it => value.apply(edit it.clauses, clause => clause.id))}
  >
    view row(clause) { <ClauseEditor terms={terms} clause={clause}/> }
  </Sortable>
  <button on.click={desk.change_promise(terms.id, it => it.add_clause())}>
    <Icon name={icons.plus}/>"Add a clause"
  </button>
  <Coverage terms={terms}/>
}

view ClauseEditor(terms: Promise, clause: Clause) {
  live name = "clause {(terms.clauses.find(clause) else 0) + 1}"

  fn set_urgencies(labels: [Text]) {
    desk.change_clause(
      terms.id,
      clause.id,
      it => it.urgencies = Urgency.all.filter(urgency => labels.has(urgency.label)),
    )
  }

  fn remove(id: Int) {
    desk.change_promise(terms.id, it => it.clauses.retain(other => other.id != id))
  }

  <div class="clause">
    <Picker
      label="Plans of {@name}"
      chosen={clause.plans}
      offered={desk.plans}
      when_empty="Any plan"
      allows_custom={true}
      on.change={desk.change_clause(terms.id, clause.id, it => it.plans = value)}
    />
    <Picker
      label="Urgencies of {@name}"
      chosen={labels_of(clause.urgencies)}
      offered={labels_of(Urgency.all)}
      when_empty="Any urgency"
      on.change={set_urgencies(value)}
    />
    <div class="target">
      <AllowanceField
        label="Target of {@name}"
        allowance={clause.target.allowance}
        on.change={desk.change_clause(terms.id, clause.id, it => it.target.allowance = value)}
      />
      <select
        aria-label="Hours of {@name}"
        value={clause.target.hours}
        on.change={desk.change_clause(terms.id, clause.id, it => it.target.hours = value)}
      >
        for hours in Hours.all { <option value={hours.name}>{hours.label}</option> }
      </select>
      <RemoveButton subject={@name} on.remove={remove(clause.id)}/>
    </div>
    if terms.is_shadowed(clause) {
      <small class="warning">"No ticket reaches this clause. Move it up."</small>
    }
  </div>
}

fn labels_of(urgencies: [Urgency]) -> List<Text> { urgencies.map(urgency => Text(urgency.label)) }

data PlanRow { plan: Text }
pub PlanRow is fields.Fields

view Coverage(terms: Promise) {
  live columns = [data_table.column("plan", "Plan", sortable: false)]
    + Urgency.all.map(urgency => data_table.column(urgency.name, urgency.label, has_data: false))
  live rows = desk.plans.map(plan => PlanRow { plan })
  live table = data_table.table(@rows, row => row.plan, @columns)

  <data_table.Table
    class="coverage"
    table={@table}
    label="Targets by plan and urgency"
    empty="No plan has been named yet."
    cards={false}
  >
    view cell(row, field) {
      if Urgency.from_name(field) is some(urgency) {
        if terms.target_for(row.plan, urgency) is some(target) {
          {length_text(target.allowance)}
          if target.hours == :around_the_clock { <small class="muted">" 24/7"</small> }
        } else {
          <span class="warning">"none"</span>
        }
      } else {
        {row.plan}
      }
    }
  </data_table.Table>
  if @table.page_count > 1 { <data_table.Footer table={@table}/> }
}
