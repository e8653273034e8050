// Every ticket with its strips, and the score for each promise.
import fields
import extra/data_table { FilterOption }
import ../chart/axis { Axis }
import ../desk
import ../rules/account { Verdict }
import ../rules/review { Review }
import ../rules/rota { Rota }
import ../rules/ticket { Urgency }
import ./strip { Deadlines, Strip }
import ./verdicts { Badge }

data Row {
  position: Int,
  reference: Text,
  title: Text,
  customer: Text,
  plan: Text,
  urgency: Urgency,
  verdict: Verdict,
}

pub Row is fields.Fields

fn row_of(position: Int, reviewed: Review) -> Row {
  history = reviewed.ticket
  Row {
    position,
    reference: history.reference,
    title: history.title(),
    customer: history.customer,
    plan: history.plan,
    urgency: history.latest_urgency(),
    verdict: reviewed.verdict(),
  }
}

// This outlasts the list, so that a search is still there after a look at one ticket.
var query = data_table.Query {}

pub view TicketList() {
  live rows = List.filled_by(desk.reviews.size, i => row_of(i, desk.reviews[i]))

  // Only a round can be "Restarted", and never a whole ticket.
  live verdicts = Verdict.all
    .filter(it => it != :restarted)
    .map(it => FilterOption { value: it.name, label: it.label })
  live columns = [
    data_table.column("title", "Ticket", cell_class: "wrap", also_shows: ["customer"]),
    data_table.column("plan", "Plan", filter: true),
    data_table.column("urgency", "Urgency", filter: true),
    data_table.column("clocks", "Clocks", has_data: false),
    data_table.column("verdict", "Verdict", options: @verdicts),
  ]
  live table = data_table.table(
    @rows,
    row => row.reference,
    @columns,
    @query,
    default_sort: "title",
    on.query: @query = value,
  )

  <div class="ticket-list">
    <Scores/>
    <div class="sheet">
      <data_table.DataTable
        class="in-pane"
        table={@table}
        label="Tickets"
        empty="There are no tickets yet. Add one, or import some from the File menu."
      >
        view cell(row, field) {
          match field {
            "title" => <div class="title">
              <button class="link" on.click={desk.choose(row.reference)}>{row.title}</button>
              <small class="muted">{row.customer}</small>
            </div>
            "plan" => "{row.plan}"
            "urgency" => "{row.urgency.label}"
            "verdict" => <Badge verdict={row.verdict}/>
            else => if desk.reviews.get(row.position) is some(reviewed) {
              <Clocks reviewed={reviewed}/>
            }
          }
        }
      </data_table.DataTable>
    </div>
  </div>
}

view Scores() {
  live scores = desk.book.promises.map(it => review.score_of(it, desk.reviews))

  <dl class="scores">
    for score in @scores {
      <div class="sheet">
        <dt>{score.name}</dt>
        <dd class="percent">
          if score.percent_kept() is some(percent) { "{percent}% kept" } else { "None decided" }
        </dd>
        <dd class="muted">"{score.kept} kept · {score.missed} missed · {score.open} still open"</dd>
      </div>
    }
  </dl>
}

view Clocks(reviewed: Review) {
  live scale = Axis.squeezed(
    Rota(reviewed.ticket, desk.hours),
    reviewed.ticket.opened_at,
    reviewed.until,
    reviewed.horizon(),
  )

  <div class="clocks">
    for clock in reviewed.accounts {
      tally = clock.deciding() else continue
      <span class="name muted">{clock.name}</span>
      <div class="track">
        <Strip scale={@scale} clock={clock} has_labels={false}/>
        <Deadlines scale={@scale} clock={clock} has_labels={false}/>
      </div>
      <span class="tally" class.danger={clock.verdict() == :missed}>{tally.count_text()}</span>
    }
  </div>
}
