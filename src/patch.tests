// With so few pieces, two generated contents share lines.
table Piece | bytes: [u8] {
  word      | "word"
  newline   | "\n"
  windows   | "\r\n"
  not_utf8  | [0xff, 0]
}

fn content_of(pieces: [Piece]) -> List<u8> { pieces.flat_map(piece => copy piece.bytes) }

test "a saved patch turns its content into the new one, and refuses any other" (
  before: List<Piece>,
  after: List<Piece>,
  other: List<Piece>,
) {
  patch = decode(between(content_of(before), content_of(after)).encode())
  expect patch.apply(content_of(before)) == content_of(after)
  if content_of(other) != content_of(before) {
    expect patch.apply(content_of(other)) fails Refusal.other_content
  }
}

test "steps that don't give the promised content are refused" (steps: List<Step>) {
  patch = Patch { before: digest.of("abc"), after: "0".repeat(64), steps }
  expect patch.apply("abc") fails Refusal.damaged
}

test "steps have to use up the content exactly" {
  expect run_steps([:keep(1), :drop(1), :text("X"), :keep(1)], "abc") == copy "aXc".bytes
  expect run_steps([:keep(2)], "abc") is none
  expect run_steps([:keep(4)], "abc") is none
  expect run_steps([:keep(3), :drop(1)], "abc") is none
}

expect decode("not json") fails Refusal.damaged
expect decode(`{"before": "1", "after": "2", "steps": []}`) fails Refusal.damaged
