// Errors and warnings that point at a place in a query.
import printf
import scan
import unicode

// Byte offsets in the query.
pub data Span { start: Size, end: Size } where start <= end

// `details` are the lines that go below the query.
pub data Diagnostic { span: Span, message: Text, details: List<Text> = [] }

// Shows the line of the query that has the span, with the span underlined.
pub fn Diagnostic.render(self, severity: Str, query: Str) -> Text {
  line_start = query[..@span.start].find_last('\n').map(at => at + 1) else 0
  line = query[line_start..].cut('\n').0
  indent = unicode.display_width(printable(query[line_start..@span.start]))
  width = unicode.display_width(printable(query[@span.start..@span.end].cut('\n').0))

  place = scan.position(query, @span.start)
  var lines: List<Text> = [
    "{severity} at {place.line}:{place.column}: {printable(@message)}",
    "  | {printable(line)}",
    "  | " + " ".repeat(indent) + "^".repeat(max(width, 1)),
  ]
  for detail in @details { lines.push("  {printable(detail)}") }

  lines.join("\n")
}

// A tab becomes a space, since its width would depend on the terminal.
fn printable(text: Str) -> Text {
  printf.replace_control_chars(text.replace("\t", " ").replace("\r", " "))
}

test "the underline allows for earlier lines, tabs and wide characters" {
  query = "a +\n\t\"東京\" / b\n+ c"
  problem = Diagnostic { span: Span { start: 14, end: 15 }, message: "no", details: ["why"] }
  expect problem.render("error", query)
    == "error at 2:7: no\n  |  \"東京\" / b\n  |         ^\n  why"
}
