// Lays out text for a terminal.
import unicode
import unicode/wrapping

pub const width = 79

pub type Page { pub readonly lines: List<Text> }

pub fn Page.new() -> Page { Page { lines: [] } }

pub fn Page.of(text: Str) -> Page {
  var page = Page.new()
  page.say(text)
  page
}

// Adds a paragraph, wrapped to the width. Its own line breaks count as spaces.
pub fn Page.say(edit self, text: Str, indent: Size = 0) {
  if text.is_blank() { return }
  for line in wrapping.at_spaces(
    text.replace("\n", " "),
    F64(width - indent),
    word => F64(word.size),
  ) {
    @lines.push(" ".repeat(indent) + line)
  }
}

pub fn Page.gap(edit self) {
  if @lines.last() is some(last) and not last.is_empty() { @lines.push("") }
}

pub fn Page.heading(edit self, title: Str) {
  @gap()
  @lines.push("== {title} ".pad_end(width, '='))
}

pub fn Page.columns(edit self, rows: [List<Text>]) {
  for line in unicode.format_table(rows, []).lines() { @lines.push("  {line.trim_end()}") }
}

pub spec fn Page.includes(self, part: Page) -> Bool {
  every line in part.lines { @lines.has(line) }
}

pub fn Page.append(edit self, other: Page) {
  claim @includes(old self) and @includes(other)

  if other.lines.is_empty() { return }
  @gap()
  @lines.extend(other.lines)
}

pub Page is Shown {
  fn text(self) -> Text { @lines.join("\n") }
}

pub fn crowns(amount: Int) -> Text { amount.with_noun("crown", "crowns") }

pub fn signed(amount: Int) -> Text {
  if amount > 0 { "+{amount}" } else { "{amount}" }
}

// Joins words as in "a, b and c".
pub fn in_prose(items: [Text], conjunction: Str = "and") -> Text {
  last = items.last() else return ""
  if items.size == 1 { return last }
  "{items[..items.size - 1].join(", ")} {conjunction} {last}"
}

test "a long paragraph wraps, and keeps its indent" {
  var page = Page.new()
  page.say("word ".repeat(20), indent: 4)
  expect page.lines == ["    word" + " word".repeat(14), "    word" + " word".repeat(4)]
}

test "an empty page adds no gap" {
  var page = Page.of("a")
  page.append(Page.of(""))
  page.append(Page.of("b"))
  expect "{page}" == "a\n\nb"
}

test "columns line up" {
  var page = Page.new()
  page.columns([["a", "b"], ["long", ""]])
  expect "{page}" == "  a     b\n  long"
}

expect in_prose(["a"]) == "a" and in_prose(["a", "b", "c"], "or") == "a, b or c"
expect crowns(1) == "1 crown" and signed(2) == "+2" and signed(-2) == "-2"
