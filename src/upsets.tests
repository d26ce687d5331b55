// Kills a switch, changes the game before the next command, and checks that command against a
// model. In the model the switch never began, so the changes were made to the previous setup.
import io
import server/scenarios { main_host, read_file, remove_file, run_command, write_file }
import ./player { spelling, texts_below }
import ./scene { game_contents, write_pack, write_patch }

// The game starts with the first three.
pub table Victim | path: Str {
  a              | "data/a"
  b              | "data/b"
  c              | "data/c"
  n              | "new/n"
  z              | "z"
}

pub table Killed | earlier: List<Text> | command: Str {
  first_install  | []                  | "install p"
  second_install | ["p"]               | "install q"
  carried_over   | ["p"]               | "install q --updated"
  back_to_pack   | ["p", "q"]          | "rollback"
  back_to_plain  | ["p"]               | "rollback"
}

pub type Upset = write(Victim) | write_in_capitals(Victim) | recase_folders

pub type Upsets = List<Upset> where it.size <= 5

// Every switch here is recorded within this many changes to the disk.
pub const longest_switch = 26

pub type KillPoint = Int where 0 <= it <= longest_switch

// A game's files, by their paths in lower case.
type Files = Map<Text, Text>

fn set_up() {
  for name in ["a", "b", "c"] { write_file("game/Data/{name}", "own {name}") }
  for pack in ["p", "q"] {
    write_pack(pack, ["m"])
    write_file("{pack}/m/files/data/b", "{pack} b")
    write_file("{pack}/m/files/New/n", "n of both")
  }

  write_patch("p/m", "data/a", "own a", "p a")
  write_patch("q/m", "data/c", "own c", "q c")
  write_file("q/m/files/z", "q z")
}

pub fn play(killed: Killed, point: KillPoint, upsets: [Upset]) {
  set_up()
  var plain = game_files()
  for pack in killed.earlier {
    expect run_command("install {pack} --game game").exit_code == 0
  }

  var previous = game_files()
  heading = run_command("status --game game").stdout.lines().first_items(1).join("")
  if not scene.kill_after(killed.command, point) { return }
  expect point < longest_switch

  for upset in upsets {
    for (path, text) in upset.make() {
      previous[path] = text
      plain[path] = text
    }
  }

  precious = texts_below("game").filter(text => text.starts_with("own") or text.starts_with("new"))
  ran = run_command("status --game game")
  expect ran.exit_code == 0 and ran.stdout.starts_with(heading) and game_files() == previous

  // Whatever the kill has left in the records, the update can be taken.
  if not killed.earlier.is_empty() {
    expect run_command("rollback --game game --updated").exit_code == 0
  }

  expect game_files() == plain
  remaining = texts_below("game")
  expect precious.all(text => remaining.has(text))
}

// Returns what it has written in the game.
fn Upset.make(self) -> List<(Text, Text)> {
  match self {
    :write(victim) => {
      write_file("game/{spelling(victim.path)}", "new {victim.name}")
      [(victim.path, "new {victim.name}")]
    }
    :write_in_capitals(victim) => {
      path = spelling(victim.path)
      if read_file("game/{path}") is not none { remove_file("game/{path}") }
      write_file("game/{path[..path.size - 1]}{victim.name.upper_ascii()}", "new {victim.name}")
      [(victim.path, "new {victim.name}")]
    }
    :recase_folders => {
      main_host().run_function(() => {
        game = io.Folder.open_to_edit("game")
        for folder in ["Data", "New"] {
          if game.exists(folder) and not game.exists(folder.upper_ascii()) {
            game.rename_new(folder, folder.upper_ascii())
          }
        }
      })

      []
    }
  }
}

// It also checks that no file or folder has two spellings.
fn game_files() -> Files {
  names = game_contents().map(line => line.cut('=').0.lower_ascii())
  expect Set.of(names).size == names.size
  Map.of_pairs(game_contents().filter_map(line => {
    (path, text) = line.cut('=')
    (path.lower_ascii(), copy (try text))
  }))
}
