// Laying out text as whole lines that fit a terminal.
import unicode/wrapping

const width = 78
const label_width = 9

pub type Page { pub readonly lines: List<Text> = [] }

pub fn Page.new() -> Page { Page {} }

// Writes one paragraph, whatever line breaks it had in the source.
pub fn Page.prose(edit self, text: Str) { @wrap("", text.replace("\n", " ")) }

// Writes an indented line with a label in front, as in a play.
pub fn Page.entry(edit self, label: Str, text: Str) {
  @wrap("  {label.pad_end(label_width)} ", text)
}

// Leaves a blank line, unless there's one already.
pub fn Page.gap(edit self) {
  if @lines.last() != "" { @lines.push("") }
}

fn Page.wrap(edit self, prefix: Str, text: Str) {
  margin = " ".repeat(prefix.size)
  for at, row in wrapping.at_spaces(text, F64(width - prefix.size), word => F64(word.size)) {
    @lines.push(if at == 0 { "{prefix}{row}" } else { "{margin}{row}" })
  }
}

// Joins items as in "a, b and c".
pub fn listed(items: [Text]) -> Text {
  if items.size <= 1 { return items.join("") }
  "{items[..items.size - 1].join(", ")} and {items[items.size - 1]}"
}

pub fn capitalized(text: Str) -> Text {
  if text.is_empty() { "" } else { text[..1].upper_ascii() + text[1..] }
}

expect listed(["a"]) == "a" and listed(["a", "b", "c"]) == "a, b and c"

test "a long entry hangs from its label" {
  var page = Page.new()
  page.entry("Gus", "z ".repeat(35))
  expect page.lines.size == 2 and page.lines[0].starts_with("  Gus       z z")
  expect page.lines[1] == "            z z"
}
