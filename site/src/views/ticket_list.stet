// Every ticket with its strips, and the score for each promise.
import fields
import extra/data_table { FilterOption, Query }
import ../chart/axis { Axis }
import ../desk
import ../navigation
import ../rules/account { Verdict }
import ../rules/office { OfficeId }
import ../rules/review { Review }
import ../rules/ticket { Urgency }
import ../rules/wording
import ./strip { Deadlines, Strip }
import ./verdicts { Badge }

data Row {
  position: Int,
  reference: Text,
  title: Text,
  customer: Text,
  plan: Text,
  urgency: Urgency,
  office: Text,
  verdict: Verdict,
}

pub Row is fields.Fields

fn row_of(position: Int, reviewed: Review) -> Row {
  history = reviewed.ticket()
  Row {
    position,
    reference: history.reference,
    title: history.title(),
    customer: history.customer,
    plan: history.plan,
    urgency: history.latest_urgency(),
    office: office.with_id(desk.offices, history.latest_office()).name,
    verdict: reviewed.verdict(),
  }
}

// This outlasts the list, so that a search is still there after a look at one ticket.
var query = Query {}

// The table filters by name. The offices are kept apart, so that the filter follows a rename.
var filtered_offices = List<OfficeId>()

fn whole_query() -> Query {
  var whole = copy @query
  for place in desk.offices {
    if @filtered_offices.has(place.id) { whole = whole.with_filter("office", place.name, true) }
  }

  whole.with_page(@query.page)
}

fn set_query(whole: Query) {
  names = whole.filter_values("office")
  @filtered_offices = names.filter_map(name => office.named(desk.offices, name)?.id)
  @query = whole.with_filter_value("office", "").with_page(whole.page)
}

pub view TicketList() {
  live rows = List.filled_by(desk.reviews.size, i => row_of(i, desk.reviews[i]))

  // Only a round can be "Restarted", and never a whole ticket.
  live verdicts = Verdict.all
    .filter(it => it != :restarted)
    .map(it => FilterOption { value: it.name, label: it.label })
  live offices = desk.offices.map(it => FilterOption { value: it.name, label: it.name })
  live columns = [
    data_table.column("title", "Ticket", cell_class: "wrap", also_shows: ["customer"]),
    data_table.column("plan", "Plan", filter: true),
    data_table.column("urgency", "Urgency", filter: true),
    data_table.column("office", "Office", options: @offices),
    data_table.column("clocks", "Clocks", has_data: false),
    data_table.column("verdict", "Verdict", options: @verdicts),
  ].filter(column => column.field != "office" or desk.has_several_offices)
  live table = data_table.table(
    @rows,
    row => row.reference,
    @columns,
    whole_query(),
    default_sort: "title",
    on.query: set_query(value),
  )

  <div class="ticket-list">
    <Scores/>
    <div class="sheet">
      <data_table.DataTable
        class="in-pane"
        table={@table}
        label="Tickets"
        empty="There are no tickets yet. Add one, or import some from the File menu."
      >
        view cell(row, field) {
          match field {
            "title" => <div class="title">
              <button class="link" on.click={navigation.choose(row.reference)}>{row.title}</button>
              <small class="muted">{row.customer}</small>
            </div>
            "plan" => "{row.plan}"
            "urgency" => "{row.urgency.label}"
            "office" => <span class="office">{row.office}</span>
            "verdict" => <Badge verdict={row.verdict}/>
            else => if desk.reviews.get(row.position) is some(reviewed) {
              <Clocks reviewed={reviewed}/>
            }
          }
        }
      </data_table.DataTable>
    </div>
  </div>
}

view Scores() {
  live scores = desk.book.promises.map(it => review.score_of(it, desk.reviews))

  <dl class="scores">
    for score in @scores {
      <div class="sheet">
        <dt>{score.name}</dt>
        <dd class="percent">
          if score.percent_kept() is some(percent) { "{percent}% kept" } else { "None decided" }
        </dd>
        <dd class="muted">"{score.kept} kept · {score.missed} missed · {score.open} still open"</dd>
      </div>
    }
  </dl>
}

// About half a pixel of a strip here, in percent.
const finest_grain = 0.25

view Clocks(reviewed: Review) {
  live scale =
    Axis.squeezed(reviewed.rota, reviewed.ticket().opened_at, reviewed.until, reviewed.horizon())

  <div class="clocks" class.narrow={desk.has_several_offices}>
    for clock in reviewed.accounts {
      tally = clock.deciding() else continue
      <span class="name muted">{clock.name}</span>
      <div class="track">
        <Strip scale={@scale} clock={clock} has_labels={false} grain={finest_grain}/>
        <Deadlines scale={@scale} clock={clock} has_labels={false}/>
      </div>
      <span class="tally" class.danger={clock.verdict() == :missed}>
        {wording.count_text(tally)}
      </span>
    }
  </div>
}
