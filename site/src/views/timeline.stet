// The chart of a ticket: what happened, who had it and when they were open, and what each clock
// made of it.
import ../chart/axis { Axis }
import ../chart/lanes
import ../desk
import ../rules/account { Account }
import ../rules/calendar { Door }
import ../rules/ledger { Kind }
import ../rules/office { OfficeId, shown_name, with_id }
import ../rules/review { Review }
import ../rules/rota { Rota }
import ../rules/ticket { Hold, Ticket }
import ./playback { Controls, Scrubber, player }
import ./strip { Deadlines, Span, Strip, Swatch }

// The minutes of one round, which the chart can zoom in on.
pub data CloseUp { name: Text, from: Int, until: Int, deadline: Int? }

// `so_far` has the accounts at the playhead. The rest of the replay is drawn faintly behind them.
pub view Timeline(review: Review, so_far: [Account], deck: player, close_up: CloseUp?) {
  var is_to_scale = false
  var is_zoomed = false

  live scale = if @is_zoomed and close_up is some(part) {
    axis_over(part.from, part.until, max(part.until, part.deadline else part.until))
  } else {
    axis_over(review.ticket().opened_at, review.until, review.horizon())
  }

  fn axis_over(from: Int, until: Int, end: Int) -> Axis {
    if @is_to_scale {
      Axis.to_scale(from, end)
    } else {
      Axis.squeezed(review.rota, from, until, end)
    }
  }

  <section class="timeline sheet" aria-label="Timeline">
    <div class="row">
      <Controls deck={deck} scale={@scale}/>
      <div class="row end options">
        if close_up is some(part) {
          <label>
            <input type="checkbox" role="switch" checked={edit @is_zoomed}/>"Zoom to {part.name}"
          </label>
        }
        <label>
          <input type="checkbox" role="switch" checked={edit @is_to_scale}/>"True to scale"
        </label>
      </div>
    </div>
    <div class="scroller">
      <Scrubber class="chart" deck={deck} scale={@scale}>
        <Days scale={@scale}/>
        <Pins scale={@scale} history={review.ticket()}/>
        if desk.has_several_offices { <HolderLane scale={@scale} history={review.ticket()}/> }
        <OfficeLane scale={@scale} rota={review.rota}/>
        <TicketLanes scale={@scale} history={review.ticket()} until={review.until}/>
        for i, clock in so_far {
          <Lane class="clock" name={clock.name}>
            if deck.is_rewound and review.accounts.get(i) is some(whole) {
              <Strip class="to-come" scale={@scale} clock={whole} has_labels={false}/>
            }
            <Strip scale={@scale} clock={clock}/>
            <Deadlines scale={@scale} clock={clock}/>
          </Lane>
        }
      </Scrubber>
    </div>
    <Legend review={review} is_to_scale={@is_to_scale}/>
  </section>
}

view Lane(name: Str, children: view(), ...div) {
  <div class="lane" ...>
    <span class="lane-name">{name}</span>
    <div class="track">children()</div>
  </div>
}

view Days(scale: Axis) {
  live days = lanes.days(desk.wall, scale.from(), scale.until())

  // Over more than three weeks, only every few days is named.
  step = if @days.size > 21 { @days.size.ceil_div(8) } else { 1 }

  <Lane class="days" name={desk.wall.format("%B %Y", scale.from())}>
    for i, day in @days {
      if i % step != 0 { continue }
      left = scale.percent_at(day.from)
      width = scale.percent_at(@days.get(i + step)?.from else scale.until()) - left
      <span class="day" style.left="{left}%">
        if width >= 5.0 * strip.letter_width {
          {if step == 1 { day.value } else { desk.wall.format("%-d %b", day.from) }}
        }
      </span>
    }
  </Lane>
}

// The pins are numbered as the ticket's history is.
view Pins(scale: Axis, history: Ticket) {
  live entries = history.entries(desk.offices).filter(entry => scale.has(entry.at))
  live rows = scale.rows_for(@entries.map(entry => entry.at), 2.8 * strip.letter_width, 3)

  <Lane class="pins" name="Events" style.--height="{1.6 + 1.3 * F64(@rows.max() else 0)}rem">
    for i, entry in @entries {
      <span
        class="pin"
        style.left="{scale.percent_at(entry.at)}%"
        style.bottom="{1.3 * F64(@rows[i])}rem"
        data-tip="{entry.label} · {desk.wall.text(entry.at)}"
      >
        "{entry.number}"
      </span>
    }
  </Lane>
}

// Past the last event, the ticket is taken to stay where it is.
view HolderLane(scale: Axis, history: Ticket) {
  <Lane class="holder" name="Office">
    for band in lanes.trace_of(history, scale.until(), it => it.office) {
      name = with_id(desk.offices, band.value).name
      <Span
        class="shade-{shade_of(band.value)}"
        scale={scale}
        band={band}
        tip="With {name}"
        label={name}
      />
    }
  </Lane>
}

fn shade_of(id: OfficeId) -> Int { id.floor_mod(4) }

view OfficeLane(scale: Axis, rota: Rota) {
  <Lane class="office" name={if desk.has_several_offices { "Its hours" } else { "Office" }}>
    for band in lanes.doors(rota, scale.from(), scale.until()) {
      (id, door) = band.value
      tip = shown_name(desk.offices, id).map(name => "{name}: {door.label()}") else door.label()
      <Span class={class_of(door)} scale={scale} band={band} tip={tip} label={door.label()}/>
    }
  </Lane>
}

table class_of(door: Door) -> Literal {
  :open       => "open"
  :closed     => "kind-closed"
  :holiday(_) => "kind-holiday"
}

// Each hold has a lane of its own, which shows where they overlap.
view TicketLanes(scale: Axis, history: Ticket, until: Int) {
  <Lane class="urgency" name="Urgency">
    for band in lanes.trace_of(history, until, it => it.urgency) {
      label = band.value.label
      <Span class="urgency-{band.value.name}" scale={scale} band={band} tip={label} label={label}/>
    }
  </Lane>
  for hold in Hold.all {
    bands = lanes.trace_of(history, until, it => it.holds.has(hold)).filter(band => band.value)
    if bands.is_empty() { continue }
    <Lane class="hold" name={hold.label}>
      for band in bands {
        <Span class="held" scale={scale} band={band} tip={hold.label}/>
      }
    </Lane>
  }
}

view Legend(review: Review, is_to_scale: Bool) {
  live lines = review.accounts.flat_map(it => it.lines())

  <ul class="legend">
    for kind in Kind.all {
      if @lines.any(line => line.kind == kind) { <li><Swatch kind={kind}/>{kind.label}</li> }
    }
    for place in desk.offices {
      if desk.has_several_offices and review.ticket().names(place.id) {
        <li><span class="key shade-{shade_of(place.id)}"></span>{place.name}</li>
      }
    }
    if not is_to_scale {
      <li class="end">"Closed hours, and the time after the replay ends, are squeezed."</li>
    }
  </ul>
}
