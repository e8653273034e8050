// What the page's forms share: the dialog around them, and a field for a time.
import zone { LocalTime }
import widgets/dialog
import ../desk
import ../rules/casebook { Refusal }
import ../rules/minutes { Instant }

// A stray click outside doesn't close this, so it can't lose what has been typed.
pub view FormDialog(
  title: Str,
  accept: Str,
  problem: Text?,
  children: view(),
  on.submit,
  on.close,
) {
  <dialog.AlertDialog class="form-dialog" aria-label={title} on.close={on.close()}>
    <form on.submit={on.submit()}>
      <h2>{title}</h2>
      children()
      if problem is some(message) { <p class="alert danger problem" role="alert">{message}</p> }
      <footer>
        <button type="button" on.click={on.close()}>"Cancel"</button>
        <button class="primary">{accept}</button>
      </footer>
    </form>
  </dialog.AlertDialog>
}

pub view TimeField(label: Str, edit local: LocalTime?) {
  <label>
    {label}
    <input type="datetime-local" aria-label={label} required value={edit @local}/>
    <small>"In {desk.wall.zone_name}"</small>
  </label>
}

// What's meant by the time in a TimeField that began by showing `before`.
pub fn instant_of(entered: LocalTime?, before: Instant) -> Instant {
  local = entered else fail Refusal { message: "Enter a date and a time." }
  desk.wall.retyped(local, before) else fail Refusal {
    message: "The time has to be from 2000 to 2099, and not one that the clocks skip.",
  }
}
