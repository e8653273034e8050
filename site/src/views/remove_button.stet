import icons { Icon }

// This ignores the second half of a double click, which would land on the row that has moved up.
pub view RemoveButton(subject: Str, on.remove) {
  <button
    class="ghost icon small"
    aria-label="Remove {subject}"
    data-tip="Remove {subject}"
    on.click={if event.click_count < 2 { on.remove() }}
  >
    <Icon name={icons.trash_2}/>
  </button>
}
