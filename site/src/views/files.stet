// Getting histories in, and getting them, their verdicts or the whole casebook out.
import browser
import icons { Icon }
import json
import uploads
import widgets/menus { Menu, MenuItem }
import widgets/toasts
import ../desk
import ../navigation
import ../rules/casebook { Refusal }
import ../rules/history_csv
import ../rules/sample
import ../rules/verdict_csv
import ./form_parts { FormDialog }
import ./present { save_and_warn }

// These lose work, and Undo doesn't outlast a reload, so each is asked about first.
table Wipe | question: Str            | accept: Str {
  tickets  | "Remove all tickets?"    | "Remove them"
  work     | "Go back to the sample?" | "Replace everything"
}

pub view FileMenu() {
  var is_importing = false
  var asking: Wipe? = none

  <Menu class="ghost">
    view label() { "File" <Icon name={icons.chevron_down}/> }
    <MenuItem on.click={@is_importing = true}>"Import…"</MenuItem>
    <MenuItem on.click={download_csv("verdicts.csv", verdict_csv.write(desk.reviews, desk.wall))}>
      "Download the verdicts (CSV)"
    </MenuItem>
    <MenuItem on.click={download_histories()}>"Download the histories (CSV)"</MenuItem>
    <MenuItem on.click={download_backup()}>"Download a backup (JSON)"</MenuItem>
    <UnreadableItems/>
    <hr/>
    <MenuItem on.click={@asking = :tickets}>"Remove all tickets"</MenuItem>
    <MenuItem on.click={@asking = :work}>"Go back to the sample"</MenuItem>
  </Menu>
  if @is_importing { <ImportDialog on.close={@is_importing = false}/> }
  if @asking is some(wipe) { <WipeDialog wipe={wipe} on.close={@asking = none}/> }
}

// This is drawn afresh, and so looks again, each time that the menu opens.
view UnreadableItems() {
  var texts = desk.unreadable_texts()

  for i, text in @texts key i {
    <MenuItem on.click={download("deadline-clock-unreadable.json", text)}>
      "Download the unreadable work" if @texts.size > 1 { " ({i + 1} of {@texts.size})" }
    </MenuItem>
  }
}

fn download(name: Str, text: Str) { Files.download(File([text], name)) }

// Without the byte-order mark, Excel doesn't read it as UTF-8.
fn download_csv(name: Str, text: Str) { download(name, "\u{feff}{text}") }

fn download_histories() {
  download_csv("histories.csv", history_csv.write(desk.book.tickets, desk.wall, desk.offices))
}

fn download_backup() { download("deadline-clock.json", json.encode(desk.book)) }

view WipeDialog(wipe: Wipe, on.close) {
  fn agree() {
    match wipe {
      :tickets => remove_tickets()
      :work => restore_sample()
    }

    on.close()
  }

  <FormDialog
    title={wipe.question}
    accept={wipe.accept}
    problem={none}
    on.submit={agree()}
    on.close={on.close()}
  >
    <p>
      "{desk.book.tickets.size.with_noun("ticket", "tickets")} will go"
      if wipe == :work { ", and your promises and office hours will go too." } else { "." }
    </p>
    <p class="muted">"Undo works only until you reload or close this page."</p>
    <div>
      <button type="button" on.click={download_backup()}>
        <Icon name={icons.download}/>"Download a backup"
      </button>
    </div>
  </FormDialog>
}

fn remove_tickets() {
  desk.change(book => book.remove_all_tickets())
  toasts.show("Removed all tickets. Undo brings them back.")
}

fn restore_sample() {
  desk.change(book => book = sample.easter())
  toasts.show("This is the sample again. Undo brings your work back.")
}

view ImportDialog(on.close) {
  var text = ""
  var keeps_others = true
  var problem: Text? = none
  live is_backup = @text.trim().starts_with("\{")

  action load(files: List<File>) {
    restart if running

    found = await Files.read_text(files.first() else return)
    @problem = if found is none { "That file isn't UTF-8 text." } else { none }
    @text = found else ""
  }

  fn submit() {
    if @is_backup { import_backup(@text) } else { import_histories(@text, @keeps_others) }
    on.close()
  }

  <FormDialog
    title="Import tickets"
    accept={if @is_backup { "Replace everything" } else { "Import" }}
    problem={@problem}
    on.submit={submit() catch refusal { @problem = refusal.message }}
    on.close={on.close()}
  >
    <uploads.DropZone class="field" on.files={load(value)}>
      <label>
        "Paste CSV, or drop a file here"
        <textarea
          class="csv"
          rows="7"
          spellcheck="false"
          placeholder={example}
          value={edit @text}
        ></textarea>
      </label>
      <uploads.FileButton accept=".csv,.json" multiple={false} on.files={load(value)}>
        "Choose a file"
      </uploads.FileButton>
    </uploads.DropZone>
    <FormatHelp/>
    if @is_backup {
      <p class="alert warning" role="status">
        "This backup will take the place of all the tickets, promises and office hours here."
      </p>
    } else {
      <label>
        <input type="checkbox" checked={edit @keeps_others}/>"Keep the other tickets that are here"
      </label>
    }
  </FormDialog>
}

const example = """
  ticket,time,event,urgency,plan
  7,2026-04-07 09:30,opened,high,Business
  7,2026-04-07 11:45,agent_replied,,
  """

view FormatHelp() {
  <small class="muted">
    "Each row is one of these events: {history_csv.event_names.join(", ")}. "
    "You can add the columns customer, note and office, which says where a ticket is opened or handed over to. "
    "A time with no offset is in {desk.wall.zone_name}. "
    "A ticket replaces one with the same reference, and a JSON backup replaces everything."
  </small>
}

fn import_histories(text: Str, keeps_others: Bool) {
  tickets = history_csv.parse(text, desk.wall, desk.offices)
  if keeps_others {
    save_and_warn(book => book.merge_tickets(tickets))
  } else {
    desk.change(book => book.replace_tickets(tickets))
  }

  navigation.show(:tickets)
  toasts.show("Imported {tickets.size.with_noun("ticket", "tickets")}.", kind: :success)
}

fn import_backup(text: Str) {
  restored = casebook.read_json(text)
    else fail Refusal { message: "That isn't a backup from this page." }
  desk.change(book => book = restored)
  toasts.show("Restored the backup.", kind: :success)
}
