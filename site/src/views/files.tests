import test_tabs { css, open_tab, role }
import ./page_helpers {
  cards, choose, copied, histories_of, paste_and_import, replaying, rounds, verdicts_of,
}

with test_tabs

test "the example that the dialog shows can be imported, and twice is the same as once" {
  tab = open_tab("/")
  for _ in 0..2 { paste_and_import(tab, example) }
  expect tab.is_visible("All tickets (9)")
  tab.click("#7")
  expect cards(tab)[0] == "Missed, 2h 15m of 2h, Broken Tue 7 Apr 11:30"
}

test "README.md's example gives the verdict and the copy that it shows" {
  tab = replaying(open_tab("/"), """
    ticket,time,event,urgency,plan
    7,2026-04-07 16:00,opened,high,Business
    7,2026-04-08 10:30,agent_replied,,
    7,2026-04-08 12:00,solved,,
    """)
  expect cards(tab)[0] == "Missed, 2h 30m of 2h, Broken Wed 8 Apr 10:00"
  expect copied(tab) == """
    Ticket 7, First reply: Missed, as of Wed 8 Apr 2026, 12:00
    Times are in Europe/London.

    The clock started on Tue 7 Apr 16:00 (ticket opened), and stopped on Wed 8 Apr 10:30 (agent replied). The promise was broken on Wed 8 Apr 10:00, when its 2h of office hours ran out.
    - Tue 7 Apr 16:00 to Tue 7 Apr 17:00: 1h, counted. Toward 2h of office hours.
    - Tue 7 Apr 17:00 to Wed 8 Apr 09:00: 16h, closed. Outside office hours.
    - Wed 8 Apr 09:00 to Wed 8 Apr 10:00: 1h, counted. Toward 2h of office hours.
    - Wed 8 Apr 10:00 to Wed 8 Apr 10:30: 30m, counted late. Toward 2h of office hours.
    In all: 2h 30m of 2h.

    """
}

test "a dropped file can take the place of all the tickets" {
  tab = open_tab("/")
  choose(tab, "Import…")
  tab.add_file("april.csv", "text/csv", "\u{feff}{example}".bytes)
  tab.drop_files(css("textarea"), ["april.csv"])
  tab.click("Keep the other tickets that are here")
  tab.click("Import")
  expect tab.is_visible("All tickets (1)") and tab.is_visible("As of 7 Apr 2026, 11:45")
}

test "one bad row imports nothing" {
  tab = open_tab("/")
  paste_and_import(tab, example + "\n7,tomorrow,solved,,")
  expect tab.is_visible("Row 4: write the time as 2026-04-02 15:10.")
  tab.click("Cancel")
  expect tab.is_visible("All tickets (8)")
}

test "the verdicts are downloaded as they're shown" {
  tab = open_tab("/")
  rows = verdicts_of(tab).lines()
  expect rows[4]
    == "1042,Resolution,1,Missed,2026-04-02 15:10,2026-04-08 14:30,570,8h of office hours"
  expect rows.has("1047,Resolution,1,Paused,2026-04-09 09:15,,135,16h of office hours")
}

test "the histories' download or a backup brings back the tickets that were removed" {
  tab = open_tab("/")
  before = cards(tab)
  choose(tab, each("Download the histories (CSV)", "Download a backup (JSON)"))
  choose(tab, "Remove all tickets")
  tab.click("Remove them")
  expect tab.has_text(css(".empty"), "There's no ticket to replay.")
  paste_and_import(tab, tab.downloads()[0].text())
  tab.click("Replay")
  expect cards(tab) == before and tab.is_visible("All tickets (8)")
}

test "an export that's newest first keeps the order of two events in one minute" {
  tab = open_tab("/")
  paste_and_import(tab, """
    ticket,time,event,urgency,plan
    7,2026-04-09 16:00:00,solved,,
    7,2026-04-07 10:00:50,customer_wrote,,
    7,2026-04-07 10:00:10,asked_customer,,
    7,2026-04-07 09:30:00,opened,high,Business
    """)
  tab.click("#7")
  expect cards(tab)[2] == "Missed, 22h 30m of 8h, Broken Wed 8 Apr 09:30"
}

test "a no-break space from a spreadsheet changes neither a ticket's plan nor its reference" {
  tab = open_tab("/")
  for text in [example, example.replace("7,", "7\u{a0},").replace("Business", "Business\u{a0}")] {
    paste_and_import(tab, text)
  }

  expect tab.is_visible("All tickets (9)")
  tab.click("#7")
  expect cards(tab)[0] == "Missed, 2h 15m of 2h, Broken Tue 7 Apr 11:30"
}

test "a backup says that it replaces everything, and doesn't offer to keep the other tickets" {
  tab = open_tab("/")
  for item in ["Download a backup (JSON)", "Import…"] { choose(tab, item) }
  expect tab.is_checked("Keep the other tickets that are here")
  tab.paste(css("textarea"), tab.downloads()[0].text())
  expect not tab.is_visible("Keep the other tickets that are here")
  expect tab.is_visible("Replace everything")
}

test "whatever is imported, the other tickets stay just when the dialog says that they will" {
  keep = "Keep the other tickets that are here"
  tab = open_tab("/")
  choose(tab, each("Download the histories (CSV)", "Download a backup (JSON)"))
  paste_and_import(tab, example)
  choose(tab, "Import…")
  if each(false, true) { tab.click(keep) }
  tab.add_file("mine.txt", "text/plain", tab.downloads()[0].text().bytes)
  tab.drop_files(css("textarea"), ["mine.txt"])
  says_they_stay = tab.is_visible(keep) and tab.is_checked(keep)
  tab.click(css("dialog .primary"))
  expect not tab.is_visible(css("dialog")) and tab.is_visible("#7") == says_they_stay
}

test "a CSV download begins with the mark that tells a spreadsheet it's UTF-8" {
  tab = open_tab("/")
  choose(tab, each("Download the verdicts (CSV)", "Download the histories (CSV)"))
  expect tab.downloads()[0].body.starts_with("\u{feff}ticket,")
}

test "an export that's newest first, with no seconds, doesn't hide a miss" {
  tab = open_tab("/")
  paste_and_import(tab, """
    ticket,time,event,urgency,plan
    7,2026-04-09 16:00,solved,,
    7,2026-04-07 10:00,customer_wrote,,
    7,2026-04-07 10:00,asked_customer,,
    7,2026-04-07 09:00,opened,normal,Business
    """)
  expect rounds(tab, "7,Resolution") == ["Missed, 2026-04-07 09:00, 2026-04-09 09:00, 1380"]
  expect rounds(tab, "7,Next reply") == ["Missed, 2026-04-07 10:00, 2026-04-07 16:00, 1320"]
}

test "an export that's newest first, with no seconds, invents no miss where the question came second" {
  tab = open_tab("/")
  paste_and_import(tab, """
    ticket,time,event,urgency,plan
    7,2026-04-09 16:00,solved,,
    7,2026-04-07 10:00,asked_customer,,
    7,2026-04-07 10:00,customer_wrote,,
    7,2026-04-07 09:00,opened,normal,Business
    """)
  expect rounds(tab, "7,Resolution") == ["Kept, 2026-04-07 09:00, 2026-04-13 15:00, 60"]
  expect rounds(tab, "7,Next reply") == ["Kept, 2026-04-07 10:00, 2026-04-07 16:00, 0"]
}

test "a ticket whose times rise is read as listed, even among the rows of one that's newest first" {
  missed = "Missed, 2026-04-07 09:00, 2026-04-09 09:00, 1380"
  mixed = """
    ticket,time,event,urgency,plan
    8,2026-04-09 16:00,solved,,
    7,2026-04-07 10:00,asked_customer,,
    8,2026-04-07 10:00,customer_wrote,,
    7,2026-04-07 10:00,customer_wrote,,
    7,2026-04-09 16:00,solved,,
    8,2026-04-07 10:00,asked_customer,,
    8,2026-04-07 09:00,opened,normal,Business
    7,2026-04-07 09:00,opened,normal,Business
    """
  tab = open_tab("/")
  paste_and_import(tab, mixed.lines().filter(row => not row.starts_with("8")).join("\n"))
  expect rounds(tab, "7,Resolution") == [missed]
  paste_and_import(tab, mixed)
  expect rounds(tab, "7,Resolution") == [missed] and rounds(tab, "8,Resolution") == [missed]
}

test "removing all the tickets asks first, and its backup brings them back from the sample" {
  tab = open_tab("/")
  paste_and_import(tab, example)
  choose(tab, "Remove all tickets")
  expect tab.texts(css("dialog p")).first() == "9 tickets will go."
  for step in ["Download a backup", "Cancel"] { tab.click(step) }
  backup = tab.downloads()[0].text()
  tab.reload()
  expect tab.is_visible("All tickets (9)")
  choose(tab, "Go back to the sample")
  expect tab.texts(css("dialog p")).first()
    == "9 tickets will go, and your promises and office hours will go too."
  tab.click(css("dialog .primary"))
  expect tab.is_visible("All tickets (8)")
  paste_and_import(tab, backup)
  expect tab.is_visible("All tickets (9)")
}

test "a question about removing work changes nothing on Escape, and Undo takes back a yes" {
  (item, left) = each(("Remove all tickets", 0), ("Go back to the sample", 8))
  tab = open_tab("/")
  tab.click("Remove the ticket")
  saved = tab.stored(:local, "casebook")
  choose(tab, item)
  tab.press("escape")
  expect not tab.is_visible(css("dialog")) and tab.stored(:local, "casebook") == saved
  choose(tab, item)
  tab.click(css("dialog .primary"))
  expect tab.is_visible("All tickets ({left})")
  tab.click("Undo")
  expect tab.stored(:local, "casebook") == saved
}

test "the question about removing all tickets counts one that another tab adds meanwhile" {
  (first, second) = (open_tab("/"), open_tab("/"))
  choose(first, "Remove all tickets")
  for step in ["New ticket", "Save"] { second.click(step) }
  expect first.texts(css("dialog p")).first() == "9 tickets will go."
}

// The items are read from the menu, so this covers any that's added. A hasty Enter follows each.
test "no item of the File menu changes what's saved without an answer" {
  set_time_limit(120s)
  tab = open_tab("/")
  paste_and_import(tab, example)
  saved = tab.stored(:local, "casebook")
  tab.click("File")
  items = tab.texts(role(:menuitem))
  expect items.has("Remove all tickets") and saved is not none
  for item in items {
    tab.reload()
    choose(tab, item)
    tab.press("enter")
    changed_by: Text? = if tab.stored(:local, "casebook") == saved { none } else { item }
    expect changed_by == none
  }
}

test "saved work that can't be read is offered as it was stored, before an edit and after" {
  item = "Download the unreadable work"
  tab = open_tab("/")
  tab.click("File")
  expect not tab.is_visible(item)
  tab.click("Download a backup (JSON)")
  backup = tab.downloads()[0].text()
  damaged = backup[..backup.size - 5]
  tab.store(:local, "casebook", damaged)
  tab.reload()
  expect tab.has_text(css(".alert"), "The File menu offers your work as a download")
  choose(tab, item)
  tab.click("Remove the ticket")
  choose(tab, item)
  tab.reload()
  choose(tab, item)
  expect tab.downloads()[1..].map(file => file.body) == List.filled(3, concat([damaged]))
}

type Mishap = damage | edit_it | undo_it | reload | fill_storage

// Damage arrives as another tab's write, and can come again after the first was set aside.
test "the File menu offers every unreadable text that the browser holds, and no other" {
  set_time_limit(120s)
  mishaps: List<Mishap> = each(
    [:edit_it, :damage, :edit_it, :undo_it, :damage, :reload, :edit_it, :damage, :edit_it],
    [:damage, :fill_storage, :edit_it, :reload],
  )
  tab = open_tab("/")
  var held = List<Text>()
  for mishap in mishaps {
    match mishap {
      :damage => {
        text = ["\u{feff} \{\"é\":\r\n", "", "[1]"][held.size]
        tab.store(:local, "casebook", text)
        held.push(text)
      }
      :edit_it => tab.click("Add a promise")
      :undo_it => tab.click("Undo")
      :reload => tab.reload()
      :fill_storage => tab.set_storage_full(true)
    }

    tab.click("File")
    items = tab.texts(role(:menuitem)).filter(item => item.contains("unreadable"))
    tab.press("escape")
    before = tab.downloads().size
    for item in items { choose(tab, item) }
    expect tab.downloads()[before..].map(file => file.body) == held.map(text => concat([text]))
  }
}

// The sample with only its first ticket, as the page saved it before there were several offices.
const one_office_work: List<Text> = [
  `{"office":{"zone_name":"Europe/London","shifts":[{"weekday":0,"opens":540,"closes":1020},`,
  `{"weekday":1,"opens":540,"closes":1020},{"weekday":2,"opens":540,"closes":1020},`,
  `{"weekday":3,"opens":540,"closes":1020},{"weekday":4,"opens":540,"closes":1020}],`,
  `"holidays":[{"date":"2026-04-03","name":"Good Friday"},{"date":"2026-04-06",`,
  `"name":"Easter Monday"}]},"promises":[{"id":1,"name":"First reply","starts_on":["opened"],`,
  `"pauses_while":[],"stops_on":[{"did":"agent_replied"},{"did":"asked_customer"},`,
  `{"did":"solved"}],"restarts_on":[],"carries_on":false,"follows_urgency":true,`,
  `"clauses":[{"id":1,"plans":["Enterprise"],"urgencies":["urgent"],"target":{"allowance":60,`,
  `"hours":"around_the_clock"}},{"id":2,"plans":["Business","Enterprise"],"urgencies":["high",`,
  `"urgent"],"target":{"allowance":120,"hours":"office"}},{"id":3,"plans":["Business",`,
  `"Enterprise"],"urgencies":[],"target":{"allowance":240,"hours":"office"}},{"id":4,`,
  `"plans":[],"urgencies":[],"target":{"allowance":480,"hours":"office"}}]},{"id":2,`,
  `"name":"Next reply","starts_on":[{"did":"customer_wrote"},{"did":"reopened"}],`,
  `"pauses_while":["agreed","solved"],"stops_on":[{"did":"agent_replied"},`,
  `{"did":"asked_customer"},{"did":"solved"}],"restarts_on":[],"carries_on":false,`,
  `"follows_urgency":true,"clauses":[{"id":1,"plans":["Enterprise"],"urgencies":["urgent"],`,
  `"target":{"allowance":120,"hours":"around_the_clock"}},{"id":2,"plans":["Business",`,
  `"Enterprise"],"urgencies":[],"target":{"allowance":360,"hours":"office"}}]},{"id":3,`,
  `"name":"Resolution","starts_on":["opened",{"did":"reopened"}],"pauses_while":["customer",`,
  `"supplier","agreed"],"stops_on":[{"did":"solved"}],"restarts_on":[],"carries_on":true,`,
  `"follows_urgency":true,"clauses":[{"id":1,"plans":["Enterprise"],"urgencies":["urgent"],`,
  `"target":{"allowance":1440,"hours":"around_the_clock"}},{"id":2,"plans":["Business",`,
  `"Enterprise"],"urgencies":["high","urgent"],"target":{"allowance":480,"hours":"office"}},`,
  `{"id":3,"plans":["Business","Enterprise"],"urgencies":[],"target":{"allowance":960,`,
  `"hours":"office"}}]}],"tickets":[{"reference":"1042",`,
  `"subject":"Invoices export with the wrong tax rate","customer":"Harbor & Finch",`,
  `"plan":"Business","urgency":"normal","opened_at":29585650,"events":[{"at":29588310,`,
  `"change":{"did":"customer_wrote"},"note":""},{"at":29592580,`,
  `"change":{"did":"asked_customer"},"note":""},{"at":29592630,`,
  `"change":{"did":"sent_to_supplier"},"note":""},{"at":29592840,`,
  `"change":{"did":"customer_wrote"},"note":""},{"at":29593980,`,
  `"change":{"did":"supplier_answered"},"note":""},{"at":29594040,`,
  `"change":{"set_urgency":"high"},"note":""},{"at":29594115,"change":{"did":"agent_replied"},`,
  `"note":""},{"at":29594340,"change":{"did":"solved"},"note":""}]}],"as_of":29596980}`,
]

test "work from before there were several offices opens with one, and the same verdicts" {
  tab = open_tab("/")
  if each(true, false) {
    tab.store(:local, "casebook", one_office_work.join(""))
    tab.reload()
  } else {
    paste_and_import(tab, one_office_work.join(""))
  }

  expect tab.is_visible("All tickets (1)")
    and cards(tab) == [
      "Kept, 3h 30m of 4h, Was due Tue 7 Apr 11:10",
      "Kept, 5h 15m of 6h, Was due Wed 8 Apr 13:00",
      "Missed, 9h 30m of 8h, Broken Wed 8 Apr 14:30",
    ]
  tab.click("Office hours")
  expect tab.value("Office's name") == "Main office" and not tab.is_visible("Office to edit")
  for step in ["Promises", "Edit Resolution"] { tab.click(step) }
  expect tab.value("After a pause, leave at least") == ""
}

test "a note that holds a pasted log is imported, and so is the page's own download of it" {
  (separator, line) =
    each((",", "\tat app.Main.run(Main.java:1)"), (",", "1;12.50;EUR"), (";", "1,2,3"))
  note = "It crashes:" + "\n{line}".repeat(6)
  rows = """
    ticket,time,event,urgency,plan,note
    7,2026-04-07 09:00,opened,high,Business,
    7,2026-04-07 09:30,customer_wrote,,,"NOTE"
    7,2026-04-07 10:00,agent_replied,,,
    7,2026-04-07 15:00,solved,,,
    """
  var text = rows.replace(",", separator).replace("NOTE", note)
  tab = open_tab("/")
  for _ in 0..2 {
    choose(tab, "Remove all tickets")
    tab.click("Remove them")
    paste_and_import(tab, text)
    expect tab.texts(css(".problem")).is_empty()
    tab.click("#7")
    expect cards(tab).map(card => card.cut_text(" of ").0) == ["Kept, 1h", "Kept, 30m", "Kept, 6h"]
    text = histories_of(tab)
    expect text.contains("\"{note}\"")
  }
}

test "a file that isn't UTF-8, a false backup and a blank reference each leave nothing to undo" {
  tab = open_tab("/")
  choose(tab, "Import…")
  tab.add_file("latin.csv", "text/csv", [116, 233, 10])
  tab.drop_files(css("textarea"), ["latin.csv"])
  expect tab.is_visible("That file isn't UTF-8 text.")
  tab.paste(css("textarea"), "\{}")
  tab.click("Replace everything")
  expect tab.is_visible("That isn't a backup from this page.")
  for step in ["Cancel", "New ticket"] { tab.click(step) }
  tab.type("Reference", " ")
  tab.click("Save")
  expect tab.is_visible("A ticket needs a reference and a plan.")
  tab.click("Cancel")
  expect tab.is_disabled("Undo")
}
