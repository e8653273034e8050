// Which screen is shown, and which ticket is being replayed.
import ./desk

// The rules have a screen of their own only where there's no room for them at the side.
pub type Screen = replay | tickets | rules

pub var screen = Screen.replay
var chosen_reference = ""

// The ticket that's being replayed. It's none only if there are no tickets.
pub live chosen = desk.reviews.first_where(it => it.ticket().reference == @chosen_reference)
  else desk.reviews.first()

pub fn show(next: Screen) { @screen = next }

pub fn choose(reference: Str) {
  @chosen_reference = reference
  @screen = :replay
  Window.scroll("workspace", 0, 0)
}
