// A ticket's events, to read, jump to and edit.
import icons { Icon }
import widgets/toasts
import ../desk
import ../rules/casebook { Listed }
import ../rules/ticket { Entry, Ticket }
import ./forms
import ./playback { player }
import ./remove_button { RemoveButton }

pub view History(history: Ticket, deck: player) {
  live entries = history.entries(desk.offices)

  fn remove_ticket(reference: Text) {
    toasts.show("Removed ticket {reference}. Undo brings it back.")
    desk.change(book => book.remove_ticket(reference))
  }

  <section class="sheet history" aria-label="History">
    <header class="row">
      <h3>"History"</h3>
      <button class="small end" on.click={forms.open(:event(history, none))}>
        <Icon name={icons.plus}/>"Add an event"
      </button>
    </header>
    <ol tabindex="-1">
      <Item
        entry={@entries[0]}
        deck={deck}
        subject="the ticket"
        on.edit={forms.open(:details(history))}
        on.remove={remove_ticket(history.reference)}
      />
      for position, happened in history.events key position {
        listed = Listed { position, event: happened }
        entry = @entries[position + 1]
        <Item
          entry={entry}
          note={happened.note}
          deck={deck}
          subject="event {entry.number}"
          on.edit={forms.open(:event(history, listed))}
          on.remove={desk.change(book => book.remove_event(history.reference, listed))}
        />
      }
    </ol>
  </section>
}

view Item(entry: Entry, deck: player, subject: Str, note: Str = "", on.edit, on.remove) {
  <li class.to-come={entry.at > deck.moment}>
    <span class="pin">"{entry.number}"</span>
    <div>
      <b>{entry.label}</b>
      <button class="link" data-tip="Rewind to this" on.click={deck.seek(entry.at)}>
        {desk.wall.text(entry.at)}
      </button>
    </div>
    <button
      class="ghost icon small"
      aria-label="Edit {subject}"
      data-tip="Edit {subject}"
      on.click={on.edit()}
    >
      <Icon name={icons.pencil}/>
    </button>
    <RemoveButton subject={subject} on.remove={on.remove()}/>
    if not note.is_empty() { <p>{note}</p> }
  </li>
}
