import ./digest
import ./index { Entry }

const sky = game_path.key("sky")
const sea = game_path.key("sea")

fn content(text: Str) -> Content { Content { slot: text, digest: digest.of(text) } }

// Returns a mod that supplies the sky and patches the sea, and has got as far as its patch.
fn patching(is_optional: Bool) -> Progress {
  var mod = Progress.new(is_optional)
  mod.add_index(Index.new([
    Entry { path: "Sky", action: :supply, location: "m/files/Sky" },
    Entry { path: "Sea", action: :patch, location: "m/patches/Sea.patch" },
  ]))
  mod.add_files(Map.of_pairs([(sky, content("blue"))]))
  mod
}

test "a mod whose index hasn't arrived might touch any path" {
  expect underlying([patching(false), Progress.new(true)], sky) == :depends_on(1)
}

test "a path that no index has is the game's own" {
  expect underlying([patching(true)], game_path.key("sun")) == :certain(:games_own)
}

test "a required mod's file is certain as soon as it's there" {
  mods = [Progress.new(true), patching(false)]
  expect underlying(mods, sky) == :certain(:from_mod(content("blue")))
  expect underlying(mods, sea) == :depends_on(1)
}

test "an optional mod's file is certain only once the whole mod is" {
  var mod = patching(true)
  expect underlying([mod], sky) == :depends_on(0)
  mod.add_patched(sea, content("green"))
  expect underlying([mod], sky) == :certain(:from_mod(content("blue")))
  expect underlying([mod], sea) == :certain(:from_mod(content("green")))
}

test "a mod that's left out uncovers what's below it" {
  var mod = patching(true)
  mod.leave_out("broken")
  expect underlying([mod], sky) == :certain(:games_own)
}
