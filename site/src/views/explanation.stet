// Settles the argument over one promise: the time that passed, the time that counted, and why they
// differ.
import icons { Icon }
import extra/data_table
import widgets/toasts
import ../desk
import ../rules/account { Account, Ledger }
import ../rules/ledger { Line }
import ../rules/minutes { length_text }
import ../rules/office { with_id }
import ../rules/wording
import ./strip { Swatch }
import ./verdicts { Badge }

pub view Explanation(clock: Account, round_number: Int, on.choose_round: Int) {
  live shown = clock.ledger(round_number)

  action copy_statement() {
    skip if running

    if await Clipboard.write(wording.statement(clock, desk.offices)) {
      toasts.show("Copied, ready to paste into a reply.", kind: :success)
    } else {
      toasts.show("This browser wouldn't copy it.", kind: :error)
    }
  }

  <header class="row">
    <h3>"{clock.name}, minute by minute"</h3>
    <button class="small end" on.click={copy_statement()}>
      <Icon name={icons.clipboard_copy}/>"Copy for the customer"
    </button>
  </header>
  if clock.tallies.size > 1 {
    <div class="row" role="group" aria-label="Rounds">
      for tally in clock.tallies {
        <button
          class="small"
          aria-pressed={tally.number == round_number}
          on.click={on.choose_round(tally.number)}
        >
          "Round {tally.number} " <Badge verdict={tally.verdict()}/>
        </button>
      }
    </div>
  }
  <TwoSides shown={@shown}/>
  <p class="story">{wording.story(@shown, desk.wall, desk.offices)}</p>
  <LedgerTable lines={@shown.lines}/>
}

view TwoSides(shown: Ledger) {
  live shares = ledger.shares_of(shown.lines)

  round = shown.tally.round

  <dl class="sides">
    <div>
      <dt>"On the customer's watch"</dt>
      <dd>{length_text(round.now - round.started_at)}</dd>
    </div>
    <div><dt>"On the promise's clock"</dt><dd>{length_text(round.counted())}</dd></div>
  </dl>
  <div class="share-bar" aria-hidden="true">
    for share in @shares {
      <span class="kind-{share.kind.name}" style.flex-grow="{share.length}"></span>
    }
  </div>
  <ul class="shares">
    for share in @shares {
      <li><Swatch kind={share.kind}/>"{share.kind.label} " <b>{length_text(share.length)}</b></li>
    }
  </ul>
}

view LedgerTable(lines: List<Line>) {
  live columns = [
    data_table.column("start", "From", width: 124, has_data: false),
    data_table.column("holder", "Office", width: 104, cell_class: "wrap", has_data: false),
    data_table.column("reason", "Treated as", sortable: false, cell_class: "wrap"),
    data_table.column("length", "Length", width: 84, numeric: true, has_data: false),
    data_table.column("total", "Count", sortable: false, width: 76),
  ].filter(column => column.field != "holder" or desk.has_several_offices)
  live table = data_table.table(lines, line => "{line.from}", @columns, is_paged: false)

  <data_table.Table
    class="ledger"
    table={@table}
    label="Ledger"
    empty="No time has passed on this clock."
    style.max-height="40rem"
  >
    view cell(line, field) {
      match field {
        "start" => "{desk.wall.text(line.from)}"
        "holder" => "{with_id(desk.offices, line.office).name}"
        "reason" => <span><Swatch kind={line.kind}/><b>"{line.kind.label}: "</b>{line.reason}</span>
        "length" => "{length_text(line.length())}"
        else => <span class.muted={not line.kind.counts}>{length_text(line.total)}</span>
      }
    }
  </data_table.Table>
}
