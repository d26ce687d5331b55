// SHA-256 digests, which say whether two contents are the same.
import codec
import sha256

// In lower-case hex, as sha256sum prints it.
pub type Digest = Text where it.size == 64, "must be a SHA-256 digest in hex"

pub fn of(content: [u8]) -> Digest { codec.hex(sha256.sha256(content)) }

expect of("abc") == "ba7816bf8f01cfea414140de5dae2223b00361a396177a9cb410ff61f20015ad"
