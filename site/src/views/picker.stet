import text_search
import widgets/combobox { MultiSelect, Option }

// A field that holds several of the `offered` phrases, as chips.
pub view Picker(
  label: Str,
  chosen: [Text],
  offered: [Text],
  when_empty: Str,
  allows_custom: Bool = false,
  on.change: List<Text>,
) {
  var search = ""

  <MultiSelect
    aria-label={label}
    placeholder={if chosen.is_empty() { when_empty } else { "or…" }}
    chosen={options_of(chosen)}
    options={options_of(offered.filter(phrase => text_search.contains(phrase, @search)))}
    allows_custom={allows_custom}
    on.search={@search = value}
    on.change={on.change(value.map(option => option.value))}
  />
}

fn options_of(phrases: [Text]) -> List<Option> {
  phrases.map(phrase => Option { value: phrase, label: phrase })
}
