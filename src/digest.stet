// SHA-256 digests, which say whether two contents are the same.
import codec
import io
import sha256

// In lower-case hex, as sha256sum prints it.
pub type Digest = Text where it.size == 64, "must be a SHA-256 digest in hex"

pub fn of(content: [u8]) -> Digest { codec.hex(sha256.sha256(content)) }

// Works out the digest of a content that comes in pieces.
pub type Hasher { state: sha256.Sha256 }

pub fn Hasher.new() -> Hasher { Hasher { state: sha256.Sha256.new() } }
pub fn Hasher.add(edit self, piece: [u8]) { @state.add(piece) }
pub fn Hasher.finish(self) -> Digest { codec.hex(@state.digest()) }

// Returns none unless there's a regular file at the path.
pub fn of_file(folder: io.Folder, path: Str) -> Digest? {
  if folder.stat(path)?.kind != :file { return none }
  var hasher = Hasher.new()
  folder.open(path).read_with(piece => hasher.add(piece))
  hasher.finish()
}

expect of("abc") == "ba7816bf8f01cfea414140de5dae2223b00361a396177a9cb410ff61f20015ad"
