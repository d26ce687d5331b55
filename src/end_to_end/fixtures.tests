// The games, packs and updates that several subjects share. Commands and other helpers are in
// src/scene.tests.
import server/scenarios { read_file, remove_file, write_file }
import /src/main { with_machine }
import /src/patch
import /src/scene { write_pack, write_patch }

pub const plain: List<Text> = ["Config.ini=own config", "Data/", "Data/Sky=own sky"]

pub fn with_plain_game(test_it: fn()) {
  files: [(Str, [u8])] = [("game/Config.ini", "own config"), ("game/Data/Sky", "own sky")]
  with_machine(files, test_it)
}

// Both packs patch the game's own config. Between them, they also replace a file, spell a folder in
// two ways, and have a file where the other has a folder.
pub fn with_two_packs(test_it: fn()) {
  with_plain_game(() => {
    write_pack("a", ["m"])
    write_patch("a/m", "config.ini", "own config", "a config")
    write_file("a/m/files/data/sky", "a sky")
    write_file("a/m/files/Maps/Isle/hut", "a hut")
    write_pack("b", ["m", "gone?"])
    write_patch("b/m", "config.ini", "own config", "b config")
    write_file("b/m/files/maps/isle", "b isle")
    test_it()
  })
}

pub const with_a: List<Text> = [
  "Config.ini=a config",
  "Data/",
  "Data/Sky=a sky",
  "Maps/",
  "Maps/Isle/",
  "Maps/Isle/hut=a hut",
]

pub const with_b: List<Text> = [
  "Config.ini=b config",
  "Data/",
  "Data/Sky=own sky",
  "maps/",
  "maps/isle=b isle",
]

// A backup is named for the switch that took it out, and its place among that switch's files. These
// are what a first install makes, if it covers the sky and then the config, as the pack a does.
pub const sky_backup: Str = ".modpack/store/1-out-0"
pub const config_backup: Str = ".modpack/store/1-out-1"

pub fn with_winter(mods: [Str], test_it: fn()) {
  files: [(Str, [u8])] = [
    ("game/Data/Sky.txt", "sky"),
    ("game/Settings.ini", "v1"),
    ("Winter/snow/files/data/sky.txt", "snow"),
    ("Winter/sleds/files/Sled.txt", "sled"),
    ("Winter/huskies/files/Dog.txt", "husky"),
  ]

  with_machine(files, () => {
    write_pack("Winter", mods)
    test_it()
  })
}

// Each path in a source is spelled with the next of `capitals`.
pub fn write_recased_pack(capitals: [u32; 6]) {
  files: List<(Str, Text)> = [
    ("files/data/sky", "new sky"),
    ("files/maps/isle", "isle"),
    ("files/maps/bay", "bay"),
    ("patches/config.ini.patch", patch.between("own config", "new config").encode()),
  ]

  write_pack("p", ["m", "broken?"])
  for at, (path, text) in files { write_file("p/m/{scene.recase(path, capitals[at])}", text) }
  write_file("p/broken/{scene.recase("files/x", capitals[4])}", "x")
  write_file("p/broken/{scene.recase("source.json", capitals[5])}", `{"breaks_after_files": 0}`)
}

pub type Update = write | write_the_same | delete | write_in_capitals

pub fn Update.make(self, path: Str) {
  was = read_file("game/{path}")
  if was is not none and self is :delete | :write_in_capitals { remove_file("game/{path}") }
  match self {
    :write => write_file("game/{path}", "new config")
    :write_the_same => if was is some(text) { write_file("game/{path}", text) }
    :write_in_capitals => write_file("game/{path.upper_ascii()}", "new config")
    :delete => {}
  }
}

// What has become of a stored file.
pub type Fate = intact | damaged | missing
