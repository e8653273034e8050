// Says which verdicts the last change moved, so that a rule isn't bent for one ticket unawares.
import ../desk
import ../navigation
import ./verdicts { Badge }

const most_listed = 30

pub view Impact() {
  <div class="impact" role="status">
    if desk.moves is some(moves) {
      <b>
        if moves.is_empty() {
          "Your last change moved no verdict."
        } else {
          "Your last change moved {moves.size.with_noun("verdict", "verdicts")}."
        }
      </b>
      <ul>
        for i, move in moves[..min(moves.size, most_listed)] key i {
          <li>
            <button class="link" on.click={navigation.choose(move.reference)}>
              "#{move.reference} {move.name}"
            </button>
            <Badge verdict={move.before}/>"→"<Badge verdict={move.after}/>
          </li>
        }
        if moves.size > most_listed { <li>"And {moves.size - most_listed} more."</li> }
      </ul>
    }
  </div>
}
