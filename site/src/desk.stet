// The casebook, all that's worked out from it, and the ways in which the page changes it.
import ./rules/casebook { Casebook }
import ./rules/office { Office, OfficeId }
import ./rules/promise { Clause, Promise }
import ./rules/review
import ./saved_work { Direction, saved_work }

var verdicts_before: review.Verdicts? = none

live saved = saved_work(on.outside_change: @verdicts_before = none)

pub live book = @saved.book
pub live is_unreadable = @saved.is_unreadable
pub live is_cut_off = @saved.is_cut_off

pub fn unreadable_texts() -> List<Text> { @saved.unreadable_texts() }

pub live offices = @book.offices()
pub live has_several_offices = @offices.size > 1
live place = @book.office
pub live calendars = office.calendars_of(@offices)
pub live wall = @place.wall_clock()
pub live present_text = @wall.format("%-d %b %Y, %H:%M", @book.present())
pub live plans = @book.plans()
pub live reviews = review.review_all(@book, @calendars)

// The verdicts that the last change moved. It's none before any change, and after Undo or Redo.
pub live moves = @verdicts_before.map(before => review.moves_since(before, @reviews))

pub live can_undo = @saved.can_undo
pub live can_redo = @saved.can_redo

// Every change goes through here, so each is saved and can be undone.
pub fn change<E>(make_change: pure fn(edit Casebook) fails E) fails E {
  if @saved.change(make_change, () => review.verdicts_of(@reviews)) is some(verdicts) {
    @verdicts_before = verdicts
  }
}

pub fn change_promise(id: Int, make_change: pure fn(edit Promise)) {
  change(it => if edit it.promises.first_where(terms => terms.id == id) is some(found) {
    make_change(edit found)
  })
}

pub fn change_clause(promise_id: Int, id: Int, make_change: pure fn(edit Clause)) {
  change_promise(promise_id, it => {
    if edit it.clauses.first_where(clause => clause.id == id) is some(found) {
      make_change(edit found)
    }
  })
}

pub fn change_hours(id: OfficeId, make_change: pure fn(edit Office)) {
  change(it => {
    var changed = copy it.offices().first_where(other => other.id == id) else return
    make_change(edit changed)
    it.set_hours(changed)
  })
}

pub fn step(direction: Direction) {
  @saved.step(direction)
  @verdicts_before = none
}
