import test_tabs { BrowserTab, css, open_tab }
import ./views/page_helpers { backup_of, choose, paste_and_import }

with test_tabs

fn import_ticket(tab: BrowserTab, reference: Str) {
  paste_and_import(
    tab,
    "ticket,time,event,urgency,plan\n{reference},2026-04-07 09:00,opened,low,Free",
  )
}

fn import_without_room(tab: BrowserTab, reference: Str) {
  tab.set_storage_full(true)
  import_ticket(tab, reference)
  tab.set_storage_full(false)
}

fn has_ticket(saved: Str?, reference: Str) -> Bool {
  (saved else "").contains("\"reference\":\"{reference}\"")
}

test "after a failed save, Undo leaves another tab's ticket, and the backup has what wasn't saved" {
  first = open_tab("/")
  import_without_room(first, "unsaved")
  second = open_tab("/")
  for step in ["New ticket", "Save"] { second.click(step) }
  expect has_ticket(backup_of(first), "unsaved")
  expect first.is_disabled("Undo") and first.has_text(css(".alert"), "another has saved since")
  first.press("ctrl+z")
  for tab in [second, open_tab("/")] { expect has_ticket(backup_of(tab), "1049") }
  expect has_ticket(backup_of(first), "unsaved")
}

test "a tab that's cut off can undo its later edits, and has the other's work after a reload" {
  first = open_tab("/")
  import_without_room(first, "unsaved")
  expect not first.is_visible(css(".alert"))
  import_ticket(open_tab("/"), "theirs")
  choose(first, "Remove all tickets")
  for step in ["Remove them", "Undo"] { first.click(step) }
  expect has_ticket(backup_of(first), "unsaved")
  first.reload()
  expect has_ticket(backup_of(first), "theirs") and not first.is_visible(css(".alert"))
}

test "with no other tab, Undo after a failed save takes the change back, and saving goes on" {
  tab = open_tab("/")
  if each(false, true) { import_ticket(tab, "earlier") }
  before = backup_of(tab)
  import_without_room(tab, "unsaved")
  tab.click("Undo")
  expect backup_of(tab) == before and tab.stored(:local, "casebook") == before
  tab.click("Redo")
  expect has_ticket(tab.stored(:local, "casebook"), "unsaved")
}

type Deed = edit_it | edit_without_room | undo_it | redo_it

fn carry_out(tab: BrowserTab, deed: Deed) {
  tab.set_storage_full(deed == :edit_without_room)
  match deed {
    :edit_it | :edit_without_room => tab.click("Remove event 2")
    :undo_it => if tab.is_enabled("Undo") { tab.click("Undo") }
    :redo_it => if tab.is_enabled("Redo") { tab.click("Redo") }
  }

  tab.set_storage_full(false)
}

// A tab that's frozen, or is in the Back button's cache, doesn't hear of another's save.
test "whatever a tab has done or does next, another tab's save stays, heard of or not" {
  set_time_limit(120s)
  earlier: List<Deed> = each([:edit_it, :edit_it], [:edit_it, :edit_without_room])
  later: List<Deed> = each(
    [:undo_it, :undo_it, :edit_it, :undo_it, :redo_it],
    [:redo_it, :edit_without_room, :undo_it, :undo_it],
    [:edit_it, :undo_it, :undo_it],
    [:edit_without_room, :undo_it, :undo_it, :edit_it],
  )
  tab = open_tab("/")
  for deed in earlier + [:edit_without_room] { carry_out(tab, deed) }

  // This leaves something to redo, and saves only if there was room for all that came before.
  tab.set_storage_full(earlier.has(:edit_without_room))
  tab.click("Undo")
  tab.set_storage_full(false)

  saved = tab.stored(:local, "casebook") else panic("the first edit was saved")
  tab.store(
    :local,
    "casebook",
    saved.replace("\"1048\"", "\"theirs\""),
    is_heard: each(true, false),
  )
  for deed in later {
    carry_out(tab, deed)
    expect has_ticket(tab.stored(:local, "casebook"), "theirs")
  }
}
