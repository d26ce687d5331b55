// Paths inside a game, such as "Data/sky.png", in which letter case is irrelevant.
import unicode

// The folder at the top of the game where this program keeps its records and backups.
pub const own_folder: Str = ".modpack"

// Two paths are the same file exactly when they have the same key.
pub type PathKey { folded: Text }

pub fn key(path: Str) -> PathKey {
  // macOS writes an accented letter as two characters, where other systems write one.
  PathKey { folded: unicode.fold_simple(unicode.nfc(path)) }
}

pub fn is_reserved(path: Str) -> Bool { key(path.cut('/').0) == key(own_folder) }

pub fn name(path: Str) -> Str { path.cut_last('/').1 else path }

pub fn parent(path: Str) -> Str? {
  (folder, some(_)) = path.cut_last('/') else return none
  folder
}

// Returns the folders that lead to a path, outermost first.
pub fn folders_above(path: Str) -> List<Text> {
  var folders = List<Text>()
  for at, byte in path.bytes {
    if byte == '/' { folders.push(path[..at]) }
  }

  folders
}

expect key("Data/ÉTÉ.png") == key("data/e\u{301}té.PNG")
expect key("ΟΔΟΣ") == key("οδος")
expect key("ete") != key("été")
expect is_reserved(".ModPack/state.json") and is_reserved(".modpack")
expect not is_reserved("data/.modpack") and not is_reserved(".modpacks")
expect name("a/b/c") == "c" and name("c") == "c"
expect parent("a/b/c") == "a/b" and parent("c") is none
expect folders_above("a/b/c") == ["a", "a/b"] and folders_above("c").is_empty()
