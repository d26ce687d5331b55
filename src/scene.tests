// Helpers for tests that run the real main on a simulated machine, where the game is in game/.
import file_details
import io
import json
import tasks
import server/scenarios {
  CommandResult, main_host, read_file, run_command, start_command, wait, write_file,
}
import ./game_path
import ./pack { Mod, Pack }
import ./patch

// A name that ends with ? is an optional mod, and "c? needs a b" is an optional add-on. Each mod's
// source is the folder with its name.
pub fn write_pack(folder: Str, lines: [Str]) {
  mods = lines.map(line => {
    (name, needs) = line.cut_text(" needs ")
    Mod {
      name: name.trim_suffix("?"),
      source: name.trim_suffix("?"),
      optional: name.ends_with("?"),
      needs: (needs else "").words().map(word => copy word),
    }
  })

  write_file("{folder}/pack.json", json.encode(Pack { name: folder, mods }))
}

// Makes a capital of each letter whose bit is set, counting from the end.
pub fn recase(path: Str, capitals: u32) -> Text {
  var recased = ""
  for at in 0..path.size {
    letter = path[at..at + 1]
    recased += if (capitals >> ((path.size - 1 - at) % 32)) & 1 == 1 {
      letter.upper_ascii()
    } else {
      copy letter
    }
  }

  recased
}

pub fn write_patch(source: Str, path: Str, before: Str, after: Str) {
  write_file("{source}/patches/{path}.patch", patch.between(before, after).encode())
}

pub fn write_delays(source: Str, index_ms: Int, download_ms: Int, breaks: Bool = false) {
  breaking = if breaks { `, "breaks_after_files": 0` } else { "" }
  write_file(
    "{source}/source.json",
    "\{\"index_ms\": {index_ms}, \"download_ms\": {download_ms}{breaking}}",
  )
}

// Returns a line for each file and folder in the game, outside the installer's own folder.
pub fn game_contents() -> List<Text> {
  main_host().run_function(() => {
    game = io.Folder.open_to_read("game")
    entries = game.walk("", _ => true).filter(entry => not game_path.is_in_own_folder(entry.name))
    entries
      .map(entry => match entry.stat.kind {
        :file => "{entry.name}={game.read_text(entry.name)}"
        else => "{entry.name}/"
      })
      .sorted()
  })
}

// Returns the name and the text of each file in .modpack/kept.
pub fn kept_files() -> List<(Text, Text)> {
  main_host().run_function(() => {
    game = io.Folder.open_to_read("game")
    if not game.exists(".modpack/kept") { return List<(Text, Text)>() }
    game.list_names(".modpack/kept").map(name => (name, game.read_text(".modpack/kept/{name}")))
  })
}

pub fn has_own_folder() -> Bool { main_host().run_function(() => io.exists("game/.modpack")) }

pub fn make_folder(path: Str) {
  main_host().run_function(() => io.Folder.open_to_edit(".").make_folders(path))
}

// Returns the path of each file in .modpack/store.
pub fn stored_files() -> List<Text> {
  slots = main_host().run_function(() => io.list_names("game/.modpack/store"))
  slots.map(slot => "game/.modpack/store/{slot}")
}

// The same, for the files whose texts begin this way.
pub fn stored_starting_with(start: Str) -> List<Text> {
  stored_files().filter(path => read_file(path) is some(text) and text.starts_with(start))
}

fn in_game(path: Str) -> Path {
  top: Path = "game"
  top.inside(path) else panic("it's in the game")
}

pub fn set_mode(path: Str, mode: u16) {
  main_host().run_function(() => file_details.chmod(in_game(path), mode))
}

pub fn mode_of(path: Str) -> Int? {
  main_host().run_function(
    () => file_details.metadata(in_game(path), false).map(found => found.mode & 0o777)
  )
}

// Moves one of the game's folders to elsewhere/, and leaves a link to that in its place.
pub fn move_behind_link(folder: Str) {
  main_host().run_function(() => {
    io.rename(in_game(folder), "elsewhere")
    file_details.make_symlink("/here/elsewhere", in_game(folder))
  })
}

pub fn run(command: Str) -> CommandResult { run_command("{command} --game game") }
pub fn install(pack: Str) -> CommandResult { run("install {pack}") }
pub fn roll_back() -> CommandResult { run("rollback") }
pub fn roll_back_updated(options: Str = "") -> CommandResult { run("rollback --updated {options}") }
pub fn status() -> CommandResult { run("status") }

pub fn refusal(message: Str) -> CommandResult {
  CommandResult { exit_code: 1, stderr: "modpack: {message}\n" }
}

// Returns the game as it is now, and after each rollback.
pub fn roll_all_the_way_back() -> List<List<Text>> {
  var games: List<List<Text>> = [game_contents()]
  while status().stdout != "no pack is installed\n" {
    expect roll_back().exit_code == 0
    games.push(game_contents())
  }

  games
}

// Installs p, which has these mods and one that takes a minute. The update comes halfway through.
pub fn install_during(mods: [Str], options: Str = "", update: fn()) -> CommandResult {
  write_pack("p", mods + ["slow"])
  make_folder("p/slow/files")
  write_delays("p/slow", 0, 60_000)
  process = start_command("install p --game game {options}")
  wait(30s)
  update()
  exit_code = process.wait_for_exit(2m) else panic("the downloads take a minute")
  CommandResult { exit_code, stdout: process.stdout(), stderr: process.stderr() }
}

// Leaves the disk as if a command on the game had been killed, this many moves, syncs or other
// changes after it had saved its journal. Returns false if its switch was recorded by then.
pub fn kill_after(command: Str, changes: Int) -> Bool {
  process = start_command("{command} --game game")
  while read_file("game/.modpack/journal.json") is none {
    expect process.exit_code() is none
    _ = tasks.sleep(1ms)
  }

  state = read_file("game/.modpack/state.json")
  main_host().edit_disk(disk => disk.snapshot_at = changes)
  expect process.wait_for_exit(1m) is not none
  main_host().edit_disk(disk => disk = disk.at_snapshot())
  read_file("game/.modpack/state.json") == state
}
