// Reads the replies that a scene gets.

pub fn last_line(reply: Str) -> Text { reply.lines().last() else "" }

pub fn line_for(reply: Str, subject: Str) -> Text {
  reply.lines().last_where(line => line.starts_with("{subject} ")) else panic("no {subject}")
}

pub fn figure(line: Str, label: Str) -> F64 {
  line.words().filter_map(word => word.strip_prefix(label)?.to_float()).first()
    else panic("no {label} in {line}")
}

// The lines of a reply, other than each LAYOUT and OK.
pub fn besides_layouts(reply: Str) -> List<Text> {
  reply.lines()
    .filter(line => not line.starts_with("LAYOUT") and not line.starts_with("OK"))
    .map(line => Text(line))
}

pub fn lands_shown(reply: Str) -> Set<Text> {
  Set.of(
    reply.lines().filter_map(line => Text(try (try line.strip_prefix("LAYOUT ")).words().first()))
  )
}

// The part of a search's reply that doesn't depend on what other clients have asked.
pub fn up_to_shared(reply: Str) -> Text { reply.cut_text(" shared=").0 }

// Expects just these GAP and NOHOME lines, before the first layout, and the number of GAP lines at
// the end of the OK.
pub fn expect_warnings(reply: Str, expected: [Text], may_be_withheld: Bool = false) {
  gaps = expected.count(line => line.starts_with("GAP"))
  expect reply.starts_with(expected.map(line => "{line}\n").join("") + "LAYOUT signed ")
  expect reply.count("GAP") == gaps and reply.count("NOHOME") == expected.size - gaps
  if may_be_withheld and last_line(reply).starts_with("ERR withheld ") { return }

  (_, after_count) = (last_line(reply).cut_text(" shared=").1 else panic("no OK")).cut(' ')
  if gaps == 0 { expect after_count is none } else { expect after_count == "gaps={gaps}" }
}
