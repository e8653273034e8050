// The editor for the office's week, its holidays and its time zone.
import icons { Icon }
import text_search
import time
import tzdata
import zone
import widgets/combobox { Combobox }
import ../desk
import ../rules/calendar { Holiday, Weekday }
import ../rules/office { ZoneName }
import ../rules/shift_text
import ./remove_button { RemoveButton }

const weekday_names: List<Text> = [
  "Monday", "Tuesday", "Wednesday", "Thursday", "Friday", "Saturday", "Sunday",
]

pub view OfficeHours() {
  <h2>"The week"</h2>
  <div class="week">
    for weekday in 0..7 { <Day weekday={weekday}/> }
  </div>
  <small class="muted">
    "For a lunch break, write 9-12:30, 13:30-17. Split a night shift at 24:00."
  </small>
  <ZoneField/>
  <h2>"Holidays"</h2>
  <Holidays/>
  <NewHoliday/>
}

view Day(weekday: Weekday) {
  var refused: Text? = none

  fn enter(typed: Str, day: Weekday) {
    @refused = typed
    shifts = shift_text.parse(typed, day) else return
    desk.change(book => book.office.set_shifts(day, shifts))
    @refused = none
  }

  <label class="day">
    {weekday_names[weekday]}
    <input
      placeholder="Closed"
      value={shift_text.write(desk.book.office.shifts, weekday)}
      on.change={enter(value, weekday)}
    />
  </label>
  if @refused is some(typed) {
    <small class="danger" role="alert">
      "“{typed}” wasn't used. Write 24-hour times, like 9-17:30."
    </small>
  }
}

const zone_names = tzdata.names()

view ZoneField() {
  var search: Text? = none
  live matches =
    zone_names.filter(name => text_search.contains(name, (@search else "").replace(" ", "_")))

  fn choose(name: ZoneName) {
    desk.change(book => book.office.zone_name = name)
    @search = none
  }

  <div class="field">
    <span>"Time zone"</span>
    <Combobox
      aria-label="Time zone"
      text={@search else desk.wall.zone_name}
      options={@matches}
      no_options="No zone matches. Try a large city."
      on.input={@search = value}
      on.pick={choose(value)}
      on.blur={@search = none}
    >
      view row(name) { {name} }
    </Combobox>
    <small class="muted">
      "All times are shown in this zone. If you change it, each event keeps its instant, and is shown at another hour."
    </small>
  </div>
}

view Holidays() {
  fn remove(date: time.Date) {
    desk.change(book => book.office.holidays.retain(it => it.date != date))
  }

  if desk.book.office.holidays.is_empty() { <p class="muted">"There are no holidays."</p> }
  <ul class="list holidays" tabindex="-1">
    for holiday in desk.book.office.holidays key holiday.date {
      date = zone.format("%a %-d %b %Y", holiday.date.start_of_day())
      <li>
        <div>{holiday.name}<small>{date}</small></div>
        <RemoveButton subject="{holiday.name}, {date}" on.remove={remove(holiday.date)}/>
      </li>
    }
  </ul>
}

// These outlast the form, which is drawn afresh after a look at another chapter.
var new_date: time.Date? = none
var new_name = ""

view NewHoliday() {
  fn add() {
    holiday = Holiday {
      date: @new_date else return,
      name: if @new_name.is_blank() { "Holiday" } else { @new_name.trim() },
    }

    desk.change(book => book.office.set_holiday(holiday))
    (@new_date, @new_name) = (none, "")
  }

  <form class="new-holiday" on.submit={add()}>
    <label>"Date" <input type="date" required value={edit @new_date}/></label>
    <label>"Occasion" <input value={edit @new_name}/></label>
    <button><Icon name={icons.plus}/>"Add the holiday"</button>
  </form>
}
