// The names that a report gives to an InitPlan's results. Before PostgreSQL 17 they're `$0` and so
// on. Since then it's `(InitPlan 1).col1`, which is called `InitPlan 1` here, whatever its column.
import ../reading/lines { begins_with_capital }
import ../reading/workers { begins_worker }

const digits = ascii_set("0123456789")
const name_bytes = ascii_set_where(c => c is 'a'..='z' | 'A'..='Z' | '0'..='9' | '_' | '$')

// A heading is `InitPlan 1 (returns $0,$1)`, or a plain `InitPlan 1`.
pub fn returned_by(heading: Str) -> List<Text> {
  listed = heading.cut_text("(returns").1 else return [heading]
  named_in([listed])
}

pub fn named_in(details: [Text]) -> List<Text> {
  var names = List<Text>(), quote: u8? = none
  for line in details {
    // A text in quotes may go on in the next line, unless the rest of it was lost.
    if begins_with_capital(line) and line.contains(": ") { quote = none }
    if begins_worker(line) { continue }
    for at, byte in line.bytes {
      if quote is not none {
        if quote == byte { quote = none }
      } else if byte is '\'' | '"' {
        quote = byte
      } else if byte == '$' and parameter_at(line, at) is some(name) {
        names.push(name)
      } else if byte == '(' and column_source(line[at..]) is some(name) {
        names.push(name)
      }
    }
  }

  names
}

fn parameter_at(line: Str, at: Size) -> Str? {
  end = line.bytes.skip(at + 1, digits)
  is_whole_word =
    (at == 0 or not name_bytes.has(line[at - 1])) and line.bytes.skip(at, name_bytes) == end
  if is_whole_word and end > at + 1 { line[at..end] } else { none }
}

fn column_source(text: Str) -> Text? {
  label = try text.strip_prefix("(InitPlan ")
  end = label.bytes.skip(0, name_bytes)
  if label[end..].starts_with(").col") { "InitPlan {label[..end]}" } else { none }
}
