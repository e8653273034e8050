// The casebook that's saved in this browser, and all that's worked out from it.
import storage
import extra/undo
import ./rules/casebook { Casebook }
import ./rules/office { Office, OfficeId }
import ./rules/promise { Clause, Promise }
import ./rules/review
import ./rules/sample

const storage_key = "casebook"

var history = undo.History<Casebook>.new(max_steps: 100)
var verdicts_before: review.Verdicts? = none

// What the browser held when this tab's saves began to fail.
var stored_at_failure: Text? = none

// Another tab has saved since then. Each tab has work that the other lacks, so this one can't save.
pub var is_cut_off = false

live store = storage.slot(
  storage_key,
  sample.easter(),
  from_text: casebook.read_json,
  on.outside_change: forget_changes(),
)

// The slot says nothing of other tabs while it has work that it couldn't save.
live other_tabs = storage.watch(storage_key, on.outside_change: catch_up())

pub live book = @store.value
pub live is_unreadable = @store.is_unreadable

// Each saved text that couldn't be read. One stays in its slot until the next save, which copies it
// to "casebook.unread", or to "casebook.unread.2" and so on if that's taken.
pub fn unreadable_texts() -> List<Text> {
  var keys = Storage.keys(:local).filter(key => key.starts_with("{storage_key}.unread"))
  if @is_unreadable { keys.push(storage_key) }
  keys.filter_map(key => Storage.get(:local, key))
}

pub live offices = @book.offices()
pub live has_several_offices = @offices.size > 1
live place = @book.office
pub live calendars = office.calendars_of(@offices)
pub live wall = @place.wall_clock()
pub live present_text = @wall.format("%-d %b %Y, %H:%M", @book.present())
pub live plans = @book.plans()
pub live reviews = review.review_all(@book, @calendars)

// The verdicts that the last change moved. It's none before any change, and after Undo or Redo.
pub live moves = @verdicts_before.map(before => review.moves_since(before, @reviews))

pub live can_undo = @history.can_undo()
pub live can_redo = @history.can_redo()

// Every change goes through here, so each is saved and can be undone.
pub fn change<E>(make_change: pure fn(edit Casebook) fails E) fails E {
  catch_up()
  before = copy @book
  verdicts = review.verdicts_of(@reviews)
  save(make_change)
  if @book == before { return }
  @history.record(before)
  @verdicts_before = verdicts
}

pub fn change_promise(id: Int, make_change: pure fn(edit Promise)) {
  change(it => if edit it.promises.first_where(terms => terms.id == id) is some(found) {
    make_change(edit found)
  })
}

pub fn change_clause(promise_id: Int, id: Int, make_change: pure fn(edit Clause)) {
  change_promise(promise_id, it => {
    if edit it.clauses.first_where(clause => clause.id == id) is some(found) {
      make_change(edit found)
    }
  })
}

pub fn change_hours(id: OfficeId, make_change: pure fn(edit Office)) {
  change(it => {
    var changed = copy it.offices().first_where(other => other.id == id) else return
    make_change(edit changed)
    it.set_hours(changed)
  })
}

pub fn undo_change() {
  catch_up()
  var restored = copy @book
  if @history.undo(edit restored) { save(it => it = copy restored) }
  @verdicts_before = none
}

pub fn redo_change() {
  catch_up()
  var restored = copy @book
  if @history.redo(edit restored) { save(it => it = copy restored) }
  @verdicts_before = none
}

// The slot's `set` would write over another tab's work even when this tab is cut off.
fn save<E>(make_change: pure fn(edit Casebook) fails E) fails E {
  had_failed = copy @store.has_failed
  @store.change(make_change)
  if @store.has_failed and not had_failed { @stored_at_failure = Storage.get(:local, storage_key) }
}

// A tab that has been frozen may not have heard of another's save, so it looks before each change.
fn catch_up() {
  @store.read_again()
  was_cut_off = copy @is_cut_off
  @is_cut_off = @store.has_failed and Storage.get(:local, storage_key) != @stored_at_failure
  if @is_cut_off and not was_cut_off { forget_changes() }
}

// Undoing past another tab's change would erase that tab's work.
fn forget_changes() {
  @history.clear()
  @verdicts_before = none
}

// The rules have a screen of their own only where there's no room for them at the side.
pub type Screen = replay | tickets | rules

pub var screen = Screen.replay
var chosen_reference = ""

// The ticket that's being replayed. It's none only if there are no tickets.
pub live chosen =
  @reviews.first_where(it => it.ticket().reference == @chosen_reference) else @reviews.first()

pub fn show(next: Screen) { @screen = next }

pub fn choose(reference: Str) {
  @chosen_reference = reference
  @screen = :replay
  Window.scroll("workspace", 0, 0)
}
