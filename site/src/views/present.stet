// The time at which open tickets are judged. It's a setting, and not the real time, so that an
// exported history isn't blamed for what has happened since.
import icons { Icon }
import zone { LocalTime }
import widgets/toasts
import ../desk
import ../rules/casebook { Casebook, Refusal }
import ../rules/office
import ./form_parts { FormDialog, TimeField, instant_of }

// A mistyped date can move the present, which then stays there even if the date is mended.
pub fn save_and_warn<E>(make_change: pure fn(edit Casebook) fails E) fails E {
  before = desk.book.present()
  desk.change(make_change)
  if desk.book.present() > before {
    toasts.show(
      "The present has moved to {desk.present_text}. Undo or “As of” puts it back.",
      kind: :warning,
      duration: 15s,
    )
  }
}

pub view PresentButton() {
  var is_editing = false

  <button
    class="ghost"
    aria-label="Set the present"
    data-tip="When open tickets are judged"
    on.click={@is_editing = true}
  >
    <Icon name={icons.calendar_clock}/>
    <span class="wide-only">"As of {desk.present_text}"</span>
  </button>
  if @is_editing { <PresentDialog on.close={@is_editing = false}/> }
}

view PresentDialog(on.close) {
  var local: LocalTime? = desk.wall.local(desk.book.present())
  var problem: Text? = none

  fn save() {
    as_of = instant_of(@local, desk.book.present())
    if desk.book.last_event_at() is some(last) and as_of < last {
      fail Refusal {
        message: "That's before the latest event, on {desk.wall.text(last)}. To look back, rewind a ticket.",
      }
    }

    desk.change(book => book.as_of = as_of)
    on.close()
  }

  <FormDialog
    title="The present"
    accept="Save"
    problem={@problem}
    on.submit={save() catch refusal { @problem = refusal.message }}
    on.close={on.close()}
  >
    <TimeField label="Replay open tickets up to" local={edit @local}/>
    <button type="button" on.click={@local = desk.wall.local(office.from_moment(Clock.now()))}>
      "Use the time now"
    </button>
  </FormDialog>
}
