// A field for a length of time, such as a target's. It says so when it can't use what was typed.
import ../rules/minutes { length_text }
import ../rules/promise { Allowance }

// If it `is_optional`, a blank calls `on.clear`, and otherwise that's refused too.
pub view AllowanceField(
  label: Str,
  allowance: Allowance?,
  is_optional: Bool = false,
  on.change: Allowance,
  on.clear,
) {
  var refused: Text? = none

  fn enter(typed: Str) {
    @refused = typed
    if is_optional and typed.is_blank() {
      on.clear()
    } else {
      on.change(Allowance.of(minutes.parse_length(typed) else return) else return)
    }

    @refused = none
  }

  <input
    aria-label={label}
    value={allowance.map(length => length_text(length)) else ""}
    on.change={enter(value)}
  />
  if @refused is some(typed) {
    <small class="danger" role="alert">
      "“{typed}” wasn't used. Write it like 4h or 1h 30m, from 1m to 1000h."
    </small>
  }
}
