// A patch turns one exact content, of text or any other bytes, into another.
import diff
import json { Json }
import ./digest { Digest }

pub data Patch { before: Digest, after: Digest, steps: List<Step> }

// The steps go through the old content from its start to its end.
pub type Step =
  | keep(Size)       // copies this many bytes
  | drop(Size)       // passes over this many bytes
  | text(Text)       // inserts text
  | bytes(List<u8>)  // inserts any bytes, which are written in base64

pub Patch is Json

pub table Refusal | message: Str {
  other_content   | "was made for another version of the file"
  damaged         | "is damaged"
}

pub fn Patch.apply(self, content: [u8]) -> List<u8> {
  // Other content is always refused, and the expected content never is refused as other.
  claim (fails Refusal.other_content) == (digest.of(content) != @before)
  claim if succeeds {
    digest.of(content) == @before and digest.of(result) == @after
  }

  if digest.of(content) != @before { fail Refusal.other_content }
  patched = run_steps(@steps, content) else fail Refusal.damaged
  if digest.of(patched) != @after { fail Refusal.damaged }
  patched
}

// Returns none unless the steps use up exactly the whole content.
fn run_steps(steps: [Step], content: [u8]) -> List<u8>? {
  var patched = List<u8>(), at = 0
  for step in steps {
    match step {
      :keep(count) => {
        patched.extend(try content.slice(at, at + count))
        at += count
      }
      :drop(count) => {
        if count > content.size - at { return none }
        at += count
      }
      :text(text) => patched.extend(text)
      :bytes(bytes) => patched.extend(bytes)
    }
  }

  if at == content.size { patched } else { none }
}

pub fn between(before: [u8], after: [u8]) -> Patch {
  steps = diff.lines(before, after, 0).map(row => match row.kind {
    :same | :collapsed => Step.keep(row.text.size)
    :removed => Step.drop(row.text.size)
    :added => insertion(row.text)
  })

  Patch { before: digest.of(before), after: digest.of(after), steps }
}

fn insertion(bytes: [u8]) -> Step {
  if bytes.utf8() is some(text) { :text(text) } else { :bytes(bytes) }
}

pub fn Patch.encode(self) -> Text { json.pretty(json.encode(self)) + "\n" }

pub fn decode(saved: [u8]) -> Patch {
  json.decode_strict<Patch>(saved) catch _ { fail Refusal.damaged }
}
