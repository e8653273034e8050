// The side of the page where the rules are written.
import ./promises { Promises }

pub view Rulebook() {
  <aside class="rulebook" aria-label="Rules"><div class="rules"><Promises/></div></aside>
}
