// The casebook that's saved in this browser, and all that's worked out from it.
import storage
import ./rules/casebook
import ./rules/review
import ./rules/sample

live store = storage.slot("casebook", sample.easter(), from_text: casebook.read_json)

pub live book = @store.value

live place = @book.office
pub live hours = @place.calendar()
pub live wall = @place.wall_clock()
pub live reviews = review.review_all(@book, @hours)

pub type Screen = replay | tickets

pub var screen = Screen.replay
var chosen_reference = ""

// The ticket that's being replayed. It's none only if there are no tickets.
pub live chosen =
  @reviews.first_where(it => it.ticket.reference == @chosen_reference) else @reviews.first()

pub fn show(next: Screen) { @screen = next }

pub fn choose(reference: Str) {
  @chosen_reference = reference
  @screen = :replay
  Window.scroll("workspace", 0, 0)
}
