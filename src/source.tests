import file_details
import sim
import system { FakeDisk }
import ./digest

with Fs, Disk, FileInfo, FileControl = FakeDisk.new()

fn set_up(files: [(Str, Str)]) {
  io.make_folders("pack")
  io.make_folders("game/.modpack/store")
  for (path, text) in files { Fs.files["pack/{path}"] = copy text.bytes }
}

fn fetch(source: Str) -> List<Content> {
  pack = io.Folder.open_to_read("pack")
  download(pack, source, fetch_index(pack, source), io.Folder.open_to_edit("game"), "s").values()
}

test "a source's files and patches are indexed and stored" {
  set_up([("m/files/Data/a", "A"), ("m/patches/b.ini.patch", "B"), ("m/readme", "")])
  expect fetch_index(io.Folder.open_to_read("pack"), "m").entries.values() == [
    Entry { path: "Data/a", action: :supply, location: "m/files/Data/a" },
    Entry { path: "b.ini", action: :patch, location: "m/patches/b.ini.patch" },
  ]
  expect fetch("m") == [
    Content { slot: "s-0", digest: digest.of("A") },
    Content { slot: "s-1", digest: digest.of("B") },
  ]
  expect io.read_text("game/.modpack/store/s-1") == "B"
}

// A file's name in a source, and the name that it patches if it's in patches/.
table Name     | text: Str       | patches: Text? {
  plain        | "a.patch"       | "a"
  capitals     | "B.ini.PaTcH"   | "B.ini"
  hidden       | ".c.patch"      | ".c"
  twice        | "d.patch.patch" | "d.patch"
  clutter      | ".DS_Store"     | none
  readme       | "README.txt"    | none
  spare_copy   | "a.patch.bak"   | none
  no_dot       | "patch"         | none
  longer       | "e.patches"     | none
  nameless     | ".patch"        | none
  this_folder  | "..patch"       | none
  folder_above | "...patch"      | none
}

table Shelf   | path: Str {
  top         | ""
  elsewhere   | "docs/"
  patches     | "patches/"
  deep        | "patches/x/y/"
  like_a_file | "patches/z.patch/"
  files       | "files/whole/"
}

test "a source's index has its files and its patches, and nothing else in it counts" (
  placed: Set<(Shelf, Name)>,
) {
  io.make_folders("pack/m/patches")
  var expected = Set<(Text, index.Action)>()
  for (shelf, name) in placed {
    Fs.files["pack/m/{shelf.path}{name.text}"] = []
    folder = shelf.path.cut('/').1 else ""
    if shelf is :files {
      expected.add(("{folder}{name.text}", :supply))
    } else if shelf is not :top | :elsewhere and name.patches is some(patched) {
      expected.add(("{folder}{patched}", :patch))
    }
  }

  entries = fetch_index(io.Folder.open_to_read("pack"), "m").entries.values()
  expect Set.of(entries.map(entry => (entry.path, entry.action))) == expected
}

test "a link in patches/ fails its mod, whatever its name" {
  set_up([("m/patches/good.patch", "")])
  file_details.make_symlink("good.patch", "pack/m/patches/{each(Name.all).text}")
  expect fetch("m") fails ModFailure { .. }
}

test "a source's patches aren't passed over because their folder has a capital" {
  set_up([("m/files/a", "A"), ("m/Patches/b.patch", "B")])
  expect fetch("m").map(content => content.digest) == [digest.of("A"), digest.of("B")]
}

test "a source can't have a file or its settings twice, by spelling a name in two ways" {
  (first, second) = each(("m/files/a", "m/FILES/a"), ("m/source.json", "m/Source.json"))
  set_up([("m/files/b", "B"), (first, "\{}"), (second, "\{}")])
  expect fetch("m") fails ModFailure { .. }
}

test "a source can be slow" {
  sim.set_max_delay(0ms)
  set_up([("m/files/a", "A"), ("m/source.json", `{"index_ms": 2000, "download_ms": 3000}`)])
  start = Clock.monotonic()
  _ = fetch("m")
  expect Clock.monotonic() - start == 5s
}

test "a download can break off" {
  count = each(0, 1, 2)
  set_up([
    ("m/files/a", "A"),
    ("m/files/b", "B"),
    ("m/source.json", "\{\"breaks_after_files\": {count}}"),
  ])
  expect fetch("m") fails ModFailure { reason: "the download broke off" }
  expect io.list_names("game/.modpack/store").size == count
}

test "a source that's missing or malformed fails its mod" {
  set_up([(each("other/files/a", "m/a", "m/files", "m/source.json", "m/patches"), "")])
  expect fetch("m") fails ModFailure { .. }
}

test "a patch's name can't lead out of the game" {
  set_up([(each("m/patches/.patch", "m/patches/..patch", "m/patches/a/...patch"), "")])
  expect fetch("m").is_empty()
}

test "a source can't lead out of the pack" {
  set_up([("m/files/a", "A")])
  Fs.files["secret/files/key"] = copy "key".bytes
  file_details.make_symlink("/here/secret", "pack/link")
  file_details.make_symlink("/here/secret/files/key", "pack/m/files/key")
  expect fetch(each("../secret", "/here/secret", "link", "m")) fails ModFailure { .. }
}

test "a full disk isn't the mod's failure" {
  set_up([("m/files/a", "A")])
  Fs.free_bytes = 0
  expect fetch("m") fails io.Error { reason: :full, .. }
}

test "running out of file handles, or being stopped, isn't the mod's failure" {
  expect from_source<Int>(() => fail io.error("pack", :too_many)) fails io.Error {
    reason: :too_many,
    ..,
  }

  expect tasks.within(1s, () => from_source<Int>(() => {
    _ = tasks.sleep(2s)
    fail io.error("pack", :canceled)
  })) fails Interrupted {}
}

test "a file that comes in many pieces is stored whole, with the digest of it all" {
  text = "0123456789".repeat(30_000)
  set_up([("m/files/a", text)])
  expect fetch("m") == [Content { slot: "s-0", digest: digest.of(text) }]
  expect io.read_text("game/.modpack/store/s-0") == text
}
