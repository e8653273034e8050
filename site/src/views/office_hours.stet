// The editor for the offices, and for each one's week, holidays and time zone.
import icons { Icon }
import text_search
import time
import tzdata
import zone
import widgets/combobox { Combobox }
import ../desk
import ../rules/calendar { Holiday, Weekday }
import ../rules/office { Office, OfficeId, ZoneName, main_office }
import ../rules/shift_text
import ./remove_button { RemoveButton }

const weekday_names: List<Text> = [
  "Monday", "Tuesday", "Wednesday", "Thursday", "Friday", "Saturday", "Sunday",
]

var chosen_id = main_office

pub view OfficeHours() {
  live place = desk.offices.first_where(it => it.id == @chosen_id) else desk.book.office

  <NewOffice/>
  if desk.has_several_offices {
    <label>
      "Office to edit"
      <select value={@place.id} on.change={@chosen_id = value}>
        for other in desk.offices { <option value="{other.id}">{other.name}</option> }
      </select>
    </label>
  }
  <Editor key={@place.id} place={@place}/>
}

// This outlasts its form, as a new holiday does.
var new_office = ""

view NewOffice() {
  var problem: Text? = none

  fn add() {
    name = copy @new_office
    desk.change(book => book.add_office(name))
    (@chosen_id, @new_office, @problem) = (desk.offices[desk.offices.size - 1].id, "", none)
  }

  <form class="with-button" on.submit={add() catch refusal { @problem = refusal.message }}>
    <label>"New office" <input placeholder="Its name" value={edit @new_office}/></label>
    <button><Icon name={icons.plus}/>"Add the office"</button>
  </form>
  if @problem is some(message) { <small class="danger" role="alert">{message}</small> }
}

view Editor(place: Office) {
  <Name place={place}/>
  <h2>"The week"</h2>
  <div class="week">
    for weekday in 0..7 { <Day place={place} weekday={weekday}/> }
  </div>
  <small class="muted">
    "For a lunch break, write 9-12:30, 13:30-17. Split a night shift at 24:00."
  </small>
  <ZoneField place={place}/>
  <h2>"Holidays"</h2>
  <Holidays place={place}/>
  <NewHoliday id={place.id}/>
}

view Name(place: Office) {
  var problem: Text? = none

  fn rename(id: OfficeId, name: Str) {
    @problem = none
    desk.change(book => book.rename_office(id, name))
  }

  fn remove(id: OfficeId) { desk.change(book => book.remove_office(id)) }

  <div class="with-button">
    <label>
      "Office's name"
      <input
        value={place.name}
        on.change={rename(place.id, value) catch refusal { @problem = refusal.message }}
      />
    </label>
    if place.id != main_office {
      <RemoveButton
        subject={place.name}
        on.remove={remove(place.id) catch refusal { @problem = refusal.message }}
      />
    }
  </div>
  if @problem is some(message) { <small class="danger" role="alert">{message}</small> }
}

view Day(place: Office, weekday: Weekday) {
  var refused: Text? = none

  fn enter(typed: Str, day: Weekday) {
    @refused = typed
    shifts = shift_text.parse(typed, day) else return
    desk.change_hours(place.id, it => it.set_shifts(day, shifts))
    @refused = none
  }

  <label class="day">
    {weekday_names[weekday]}
    <input
      placeholder="Closed"
      value={shift_text.write(place.shifts, weekday)}
      on.change={enter(value, weekday)}
    />
  </label>
  if @refused is some(typed) {
    <small class="danger" role="alert">
      "“{typed}” wasn't used. Write 24-hour times, like 9-17:30."
    </small>
  }
}

const zone_names = tzdata.names()

view ZoneField(place: Office) {
  var search: Text? = none
  live matches =
    zone_names.filter(name => text_search.contains(name, (@search else "").replace(" ", "_")))

  fn choose(name: ZoneName) {
    desk.change_hours(place.id, it => it.zone_name = name)
    @search = none
  }

  <div class="field">
    <span>"Time zone"</span>
    <Combobox
      aria-label="Time zone"
      text={@search else place.zone_name}
      options={@matches}
      no_options="No zone matches. Try a large city."
      on.input={@search = value}
      on.pick={choose(value)}
      on.blur={@search = none}
    >
      view row(name) { {name} }
    </Combobox>
    <small class="muted">
      if place.id == main_office {
        "All times are shown in this zone. If you change it, each event keeps its instant, and is shown at another hour."
      } else {
        "This office's week and holidays go by this zone. Tickets' times are still shown in {desk.wall.zone_name}."
      }
    </small>
  </div>
}

view Holidays(place: Office) {
  fn remove(date: time.Date) {
    desk.change_hours(place.id, it => it.holidays.retain(holiday => holiday.date != date))
  }

  if place.holidays.is_empty() { <p class="muted">"There are no holidays."</p> }
  <ul class="list holidays" tabindex="-1">
    for holiday in place.holidays key holiday.date {
      date = zone.format("%a %-d %b %Y", holiday.date.start_of_day())
      <li>
        <div>{holiday.name}<small>{date}</small></div>
        <RemoveButton subject="{holiday.name}, {date}" on.remove={remove(holiday.date)}/>
      </li>
    }
  </ul>
}

// These outlast the form, which is drawn afresh after a look at another chapter.
var new_date: time.Date? = none
var new_name = ""

view NewHoliday(id: OfficeId) {
  fn add() {
    holiday = Holiday {
      date: @new_date else return,
      name: if @new_name.is_blank() { "Holiday" } else { @new_name.trim() },
    }

    desk.change_hours(id, it => it.set_holiday(holiday))
    (@new_date, @new_name) = (none, "")
  }

  <form class="new-holiday" on.submit={add()}>
    <label>"Date" <input type="date" required value={edit @new_date}/></label>
    <label>"Occasion" <input value={edit @new_name}/></label>
    <button><Icon name={icons.plus}/>"Add the holiday"</button>
  </form>
}
