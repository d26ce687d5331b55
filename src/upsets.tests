// Kills a switch, changes the game before the next command, and checks that command against a
// model. In the model the switch never began, so the changes were made to the previous setup.
import io
import server/scenarios {
  CommandResult, main_host, read_file, remove_file, run_command, write_file,
}
import ./player { spelling, texts_below }
import ./scene { game_contents, run, stored_files, write_pack, write_patch }

// The game starts with the first three.
pub table Victim | path: Str {
  a              | "data/a"
  b              | "data/b"
  c              | "data/c"
  n              | "new/n"
  z              | "z"
}

pub table Killed | earlier: List<Text> | command: Str {
  first_install  | []                  | "install p"
  second_install | ["p"]               | "install q"
  carried_over   | ["p"]               | "install q --updated"
  back_to_pack   | ["p", "q"]          | "rollback"
  back_to_plain  | ["p"]               | "rollback"
}

pub type Upset =
  | write(Victim)
  | write_in_capitals(Victim)
  | delete(Victim)
  | recase_folders
  | lose(nth: u8)  // one of the files in .modpack/store
  | damage(nth: u8)

// What the player does if they're refused.
pub type WayOn = put_back | go_without

pub type Upsets = List<Upset> where it.size <= 5

// Every switch here is recorded within this many changes to the disk.
pub const longest_switch = 26

pub type KillPoint = Int where 0 <= it <= longest_switch

// A game's files, by their paths in lower case.
type Files = Map<Text, Text>

fn set_up() {
  for name in ["a", "b", "c"] { write_file("game/Data/{name}", "own {name}") }
  for pack in ["p", "q"] {
    write_pack(pack, ["m"])
    write_file("{pack}/m/files/data/b", "{pack} b")
    write_file("{pack}/m/files/New/n", "n of both")
  }

  write_patch("p/m", "data/a", "own a", "p a")
  write_patch("q/m", "data/c", "own c", "q c")
  write_file("q/m/files/z", "q z")
}

pub fn play(killed: Killed, point: KillPoint, upsets: [Upset], way_on: WayOn = :go_without) {
  set_up()
  own = game_files()
  var plain = copy own
  for pack in killed.earlier { expect run("install {pack}").exit_code == 0 }
  var previous = game_files()
  (heading, intact) = (run("status").stdout.lines().first_items(1).join(""), game_files())
  if not scene.kill_after(killed.command, point) { return }
  expect point < longest_switch

  as_killed = game_files()
  stored = Map.of(stored_files(), path => (path, read_file(path) else panic("it was just listed")))
  for upset in upsets { upset.make() }
  for victim in Victim.all {
    now = copy game_files().get(victim.path)
    if now == as_killed.get(victim.path) { continue }
    set(edit previous, victim.path, now)
    set(edit plain, victim.path, now)
  }

  precious = texts_below("game").filter(text => text.starts_with("own") or text.starts_with("new"))
  is_store_sound = upsets.all(upset => upset is not :lose(_) | :damage(_))
  var ran = run("status")
  if ran.exit_code != 0 {
    expect not is_store_sound or upsets.any(upset => upset is :delete(_))
    losses = check_refusal(ran)
    if way_on is :put_back {
      for loss in losses {
        write_file(loss.location, stored.get(loss.location) else as_killed[loss.path])

        // If it was in the game, that takes back its deletion.
        if not stored.has(loss.location) {
          previous[loss.path] = intact[loss.path]
          set(edit plain, loss.path, own.get(loss.path))
        }
      }

      ran = run("status")
    } else {
      ran = run("status --anyway")
      for loss in losses {
        now = copy game_files().get(loss.path)
        expect now is none or now == "noise"
        set(edit previous, loss.path, now)
        set(edit plain, loss.path, now)
      }
    }
  }

  expect ran.exit_code == 0 and ran.stdout.starts_with(heading) and game_files() == previous

  // Whatever the kill has left in the records, the update can be taken.
  if is_store_sound {
    if not killed.earlier.is_empty() { expect run("rollback --updated").exit_code == 0 }
    expect game_files() == plain
  }

  remaining = texts_below("game")
  expect precious.all(text => remaining.has(text))
}

fn set(edit files: Files, path: Str, text: Text?) {
  if text is some(written) { files[path] = written } else { files.swap_remove(path) }
}

// A path that a refusal names, and where it says that the file belongs.
data Loss { path: Text, location: Text }

fn check_refusal(ran: CommandResult) -> List<Loss> {
  expect ran.exit_code == 1 and ran.stdout == "" and ran.stderr.contains("--anyway")
  everything = texts_below("game")
  expect run("rollback --updated") == ran and texts_below("game") == everything

  ran.stderr.cut_text(". Put").0.split(';').map(reason => {
    victim = Victim.all.first_where(victim => reason.lower_ascii().contains(" {victim.path} "))
      else panic("each reason names its path")

    Loss { path: victim.path, location: "game/{reason.cut_last(' ').1 else ""}" }
  })
}

fn Upset.make(self) {
  match self {
    :write(victim) => write_file("game/{spelling(victim.path)}", "new {victim.name}")
    :write_in_capitals(victim) => {
      path = spelling(victim.path)
      Upset.delete(victim).make()
      write_file("game/{path[..path.size - 1]}{victim.name.upper_ascii()}", "new {victim.name}")
    }
    :delete(victim) => {
      path = "game/{spelling(victim.path)}"
      if read_file(path) is not none { remove_file(path) }
    }
    :recase_folders => main_host().run_function(() => {
      game = io.Folder.open_to_edit("game")
      for folder in ["Data", "New"] {
        if game.exists(folder) and not game.exists(folder.upper_ascii()) {
          game.rename_new(folder, folder.upper_ascii())
        }
      }
    })
    :lose(nth) => if stored_file(nth) is some(path) { remove_file(path) }
    :damage(nth) => if stored_file(nth) is some(path) { write_file(path, "noise") }
  }
}

fn stored_file(nth: u8) -> Text? {
  paths = stored_files()
  if paths.is_empty() { none } else { paths[Int(nth) % paths.size] }
}

// It also checks that no file or folder has two spellings.
fn game_files() -> Files {
  names = game_contents().map(line => line.cut('=').0.lower_ascii())
  expect Set.of(names).size == names.size
  Map.of_pairs(game_contents().filter_map(line => {
    (path, text) = line.cut('=')
    (path.lower_ascii(), copy (try text))
  }))
}
