// The casebook that's saved in this browser, with its Undo. Only this file writes it, and three
// things here keep another tab's work safe:
//
// 1. Each edit, Undo and Redo begins with `catch_up`, since a tab that was frozen may not have
//    heard of another's save.
// 2. Each ends with `save`, which doesn't write over a save that this tab hasn't taken in.
// 3. Once another tab has saved, `forget_steps` drops the steps of Undo and Redo. Each is a whole
//    casebook, which lacks that tab's work.
import storage
import extra/undo
import ./rules/casebook { Casebook }
import ./rules/sample

const storage_key = "casebook"

pub type Direction = back | forward

// `on.outside_change` runs when another tab is found to have saved.
pub helper saved_work(on.outside_change) {
  var steps = undo.History<Casebook>.new(max_steps: 100)

  // What the browser held when this tab's saves began to fail.
  var stored_at_failure: Text? = none

  // Another tab has saved since then, so each has work that the other lacks. This only tells the
  // page, since it's the slot that holds back this tab's saves.
  pub var is_cut_off = false

  live slot = storage.slot(
    storage_key,
    sample.easter(),
    from_text: casebook.read_json,
    on.outside_change: forget_steps(),
  )

  // Nothing reads this, but it listens for as long as it's declared. It's needed because the slot
  // reports no other tab's save while it has work that it couldn't save.
  live listener = storage.watch(storage_key, on.outside_change: catch_up())

  pub live book = @slot.value
  pub live is_unreadable = @slot.is_unreadable
  pub live can_undo = @steps.can_undo()
  pub live can_redo = @steps.can_redo()

  // Makes a change as one step of Undo. `look_first` is called just before it, once any other tab's
  // work has been taken in. Its answer is returned, unless nothing changed.
  pub fn change<T: Owned, E>(
    make_change: pure fn(edit Casebook) fails E,
    look_first: fn() -> T,
  ) -> T? fails E {
    catch_up()
    (before, seen) = (copy @book, look_first())
    save(make_change)
    if @book == before { return none }
    @steps.record(before)
    seen
  }

  // Undoes or redoes a change, if there's one to go to.
  pub fn step(direction: Direction) {
    catch_up()
    var restored = copy @book
    has_stepped = match direction {
      :back => @steps.undo(edit restored)
      :forward => @steps.redo(edit restored)
    }

    if has_stepped { save(it => it = copy restored) }
  }

  fn catch_up() {
    @slot.read_again()
    was_cut_off = copy @is_cut_off
    @is_cut_off = @slot.has_failed and Storage.get(:local, storage_key) != @stored_at_failure
    if @is_cut_off and not was_cut_off { forget_steps() }
  }

  // The slot's `change` edits the newest casebook that's saved. If this tab is cut off, it edits
  // this tab's own instead, and stores nothing.
  fn save<E>(make_change: pure fn(edit Casebook) fails E) fails E {
    had_failed = copy @slot.has_failed
    @slot.change(make_change)
    if @slot.has_failed and not had_failed { @stored_at_failure = Storage.get(:local, storage_key) }
  }

  fn forget_steps() {
    @steps.clear()
    on.outside_change()
  }

  // Each saved text that couldn't be read. One stays in its slot until the next save, which copies
  // it to "casebook.unread", or to "casebook.unread.2" and so on if that's taken.
  pub fn unreadable_texts() -> List<Text> {
    var keys = Storage.keys(:local).filter(key => key.starts_with("{storage_key}.unread"))
    if @is_unreadable { keys.push(storage_key) }
    keys.filter_map(key => Storage.get(:local, key))
  }
}
