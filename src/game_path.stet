// Paths inside a game, such as "Data/sky.png", in which letter case is irrelevant.
import unicode

// The folder at the top of the game where this program keeps its records and backups.
pub const own_folder: Str = ".modpack"

// Two paths are the same file exactly when they have the same key.
pub type PathKey { folded: Text }

pub fn key(path: Str) -> PathKey {
  folded = unicode.fold_simple(path)
  if folded.is_ascii() { return PathKey { folded } }

  // macOS writes an accented letter as two characters, where other systems write one. They're taken
  // apart and not joined, since some letters, such as ǰ, have a joined form in only one case.
  // That can uncover a capital, as in İ.
  PathKey { folded: unicode.fold_simple(unicode.nfd(folded)) }
}

// Proofs say this in place of `key(path) == wanted`, since it also tells them that the call
// returns.
pub spec fn has_key(path: Str, wanted: PathKey) -> Bool {
  key(path) returns _ and key(path) == wanted
}

pub spec fn is_same_file(a: Str, b: Str) -> Bool { key(a) returns _ and has_key(b, key(a)) }

pub proof fn case_is_ignored(a: Str, b: Str) {
  claim if unicode.equals_no_case(a, b) { key(a) == key(b) }
}

pub fn PathKey.is_reserved(self) -> Bool {
  // It's an installer's folder or anything below one, whether this game's or an inner game's.
  claim result
    == (@folded == ".modpack"
      or @folded.starts_with(".modpack/")
      or @folded.ends_with("/.modpack")
      or @folded.contains("/.modpack/"))

  @is_own() or @folded.ends_with("/.modpack") or @folded.contains("/.modpack/")
}

fn PathKey.is_own(self) -> Bool { @folded.cut('/').0 == own_folder }

// It's the installer's folder at the top of this game, or anything below that.
pub fn is_in_own_folder(path: Str) -> Bool { key(path).is_own() }

pub fn name(path: Str) -> Str { path.cut_last('/').1 else path }

pub fn parent(path: Str) -> Str? {
  (folder, some(_)) = path.cut_last('/') else return none
  folder
}

// Returns the folders that lead to a path, outermost first.
pub fn folders_above(path: Str) -> List<Text> {
  var folders = List<Text>()
  for at, byte in path.bytes {
    if byte == '/' { folders.push(path[..at]) }
  }

  folders
}

expect key("Data/ÉTÉ.png") == key("data/e\u{301}té.PNG")
expect key("ΟΔΟΣ") == key("οδος")
expect key("J\u{30c}") == key("j\u{30c}") and key("J\u{30c}") == key("\u{1f0}")
expect key("ete") != key("été")
expect key(each(".ModPack/state.json", ".modpack", "data/.modpack")).is_reserved()
expect not key(each(".modpacks", "data/my.modpack")).is_reserved()
expect is_in_own_folder(".ModPack/state.json") and is_in_own_folder(".modpack")
expect not is_in_own_folder("data/.modpack") and not is_in_own_folder(".modpacks")
expect name("a/b/c") == "c" and name("c") == "c"
expect parent("a/b/c") == "a/b" and parent("c") is none
expect folders_above("a/b/c") == ["a", "a/b"] and folders_above("c").is_empty()
