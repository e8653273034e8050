// Subjects, notes and customers' names are evidence, so their lines are kept as they were given.
import unicode

pub fn has_several_lines(text: Str) -> Bool { text.has('\n') or text.has('\r') }

// Among several lines, a blank one or an indent may mean something, so only one line is trimmed.
pub fn tidied(text: Str) -> Text {
  if has_several_lines(text) and not text.is_blank() { text } else { unicode.trim(text) }
}

// What's meant by the text in a field that began as `before`. A browser turns every line break into
// LF at the first key, so this gives them the kind that they had.
pub fn retyped(typed: Str, before: Str) -> Text {
  if typed == before { return before }
  line_break = ["\r\n", "\n", "\r"].first_where(it => before.contains(it)) else "\n"
  typed.replace("\n", line_break)
}

expect [" a\u{a0}", " a\n\tb ", " \n"].map(it => tidied(it)) == ["a", " a\n\tb ", ""]
expect retyped("a\nb\nc", "a") == "a\nb\nc" and retyped("a\nb\nc", "a\r\nb") == "a\r\nb\r\nc"
