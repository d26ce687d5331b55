// A stand-in for the server that a mod comes from. It's a folder inside the pack's, which holds:
//
//   files/PATH          a file that the mod supplies
//   patches/PATH.patch  a patch to the file at PATH
//   source.json         how slow or unreliable the server is, if at all
//
// Letter case is irrelevant in all of those names, and any other file is ignored.
import io
import json { Json }
import tasks
import ./game_path { PathKey }
import ./index { Entry, Index, ModFailure }
import ./store { Content }

data Behavior is Json {
  index_ms: Size = 0,
  download_ms: Size = 0,
  breaks_after_files: Size? = none,
}

pub data Interrupted {}

pub Interrupted is Shown {
  fn text(self) -> LogLine { "interrupted" }
}

pub fn fetch_index(pack: io.Folder, source: Str) -> Index {
  (files, patches) = (find(pack, source, "files"), find(pack, source, "patches"))
  pause(read_behavior(pack, source).index_ms)
  if files.is_empty() and patches.is_empty() {
    fail ModFailure { reason: "{source} has no folder named files or patches" }
  }

  var entries = List<Entry>()
  for folder in files {
    for path in files_below(pack, folder) {
      entries.push(Entry { path, action: :supply, location: "{folder}/{path}" })
    }
  }

  for folder in patches {
    for name in files_below(pack, folder) {
      path = patched_path(name) else continue
      entries.push(Entry { path, action: :patch, location: "{folder}/{name}" })
    }
  }

  Index.new(entries)
}

// Returns the path of everything in the source that has this name, in any letter case.
fn find(pack: io.Folder, source: Str, wanted: Str) -> List<Text> {
  names = from_source(() => pack.list_names(source))
  names.filter(name => name.equals_no_case_ascii(wanted)).map(name => "{source}/{name}")
}

// Returns none unless it's a file's name followed by .patch.
fn patched_path(name: Str) -> Text? {
  if name.cut_last('.') is (path, some(extension))
      and extension.equals_no_case_ascii("patch")
      and game_path.name(path) is not ("" | "." | "..") {
    return path
  }

  none
}

// Copies a mod's files and patches into the store, in slots whose names begin with `slot_prefix`.
pub fn download(
  pack: io.Folder,
  source: Str,
  index: Index,
  game: io.Folder,
  slot_prefix: Str,
) -> Map<PathKey, Content> {
  behavior = read_behavior(pack, source)
  pause(behavior.download_ms)

  var contents = Map<PathKey, Content>()
  for key, entry in index.entries {
    if behavior.breaks_after_files == contents.size { break }
    contents[key] = copy_to_store(pack, entry.location, game, "{slot_prefix}-{contents.size}")
  }

  if behavior.breaks_after_files == contents.size {
    fail ModFailure { reason: "the download broke off" }
  }

  contents
}

fn copy_to_store(pack: io.Folder, path: Str, game: io.Folder, slot: Str) -> Content {
  file = from_source(() => pack.open(path))
  store.write(game, slot, add => {
    var at: Size = 0
    while from_source(() => file.next_at(edit at)) is some(piece) {
      add(piece)
      if not tasks.yield_now() { fail Interrupted {} }
    }
  })
}

fn files_below(pack: io.Folder, folder: Str) -> List<Text> {
  var paths = List<Text>()
  for entry in from_source(() => pack.walk(folder, _ => true)) {
    if entry.stat.kind is :folder { continue }
    if entry.stat.kind is not :file {
      fail ModFailure { reason: "{folder}/{entry.name} isn't a regular file" }
    }

    paths.push(entry.name)
  }

  paths
}

fn read_behavior(pack: io.Folder, source: Str) -> Behavior {
  paths = find(pack, source, "source.json")
  if paths.size > 1 { fail ModFailure { reason: "it has source.json twice" } }
  path = paths.first() else return Behavior {}
  text = from_source(() => pack.read(path))
  json.decode_strict<Behavior>(text) catch e { fail ModFailure { reason: "{path}: {e}" } }
}

fn pause(milliseconds: Size) {
  if tasks.sleep(Duration.from_ms(milliseconds)) is not :woke { fail Interrupted {} }
}

// Makes a failure to read a source into its mod's, unless the cause is in this process.
fn from_source<T>(read_it: fn() -> T fails io.Error) -> T {
  read_it() catch e {
    if tasks.is_canceled() { fail Interrupted {} }
    if e.reason is :too_many { fail e }
    fail ModFailure { reason: e.unquoted() }
  }
}
