// The rules that no promise can change, for whoever disputes a verdict.
import ../desk

pub view SmallPrint() {
  <h2>"A minute counts once"</h2>
  <p>
    "Pauses can overlap, and the clock waits until the last of them ends. "
    "No minute is added twice, or taken off twice."
  </p>
  <h2>"Closed means closed"</h2>
  <p>
    "Closed hours and holidays never count toward an office-hours target. "
    "If a ticket moves to one from an around-the-clock target, "
    "the closed hours that had counted are set aside, as in the sample's #1040."
  </p>
  <h2>"Missed stays missed"</h2>
  <p>
    "A promise is broken once more than its target has counted. "
    "No later pause, restart or change of urgency undoes that (#1038). "
    "Extra time after a pause adds to the target, but a round that's already missed gets none. "
    "If a new target has already been overrun, it's broken at the change, and not before (#1046)."
  </p>
  if desk.has_several_offices {
    <h2>"One office at a time"</h2>
    <p>
      "Each minute is open or closed by the office that had the ticket then, "
      "and a handover changes nothing that came before it. "
      "A deadline that's still ahead assumes that the ticket stays where it is."
    </p>
  }
  <h2>"Close calls"</h2>
  <ul>
    <li>"A reply in the very minute that the time runs out is on time."</li>
    <li>"A target that's used up just as the office closes is due when it next opens."</li>
    <li>"Events in the same minute happen in the order that they're listed."</li>
    <li>"A restart needs a running clock, though a reopening also restarts a stopped one."</li>
    <li>"Beginning an agreed hold during one, or ending one when there's none, does nothing."</li>
    <li>"Solving a ticket ends any wait for the customer or a supplier, and any agreed hold."</li>
  </ul>
}
