// A player who installs packs, rolls them back, and changes the game's files in between, or has an
// update do so. Each step is taken on the simulated machine and on the model, and then the two are
// compared.
import io
import server/scenarios { main_host, run_command, write_file }
import ./layers { Layer, Layers }
import ./scene { game_contents, has_own_folder, make_folder, write_pack, write_patch }

const own_paths: List<Text> = ["Config.ini", "Data/Sky", "Data/Sea"]

// The game starts with the first three. Two of the others are a file where the rest need a folder.
pub table Spot | path: Str    | in_packs: Str {
  config       | "config.ini" | "CONFIG.ini"
  sky          | "data/sky"   | "data/SKY"
  sea          | "data/sea"   | "DATA/sea"
  beside_own   | "data/new"   | "Data/New"
  data_file    | "data"       | "dAtA"
  maps_file    | "maps"       | "mAPs"
  deep         | "maps/a/b"   | "MAPS/a/b"
  shallow      | "maps/c"     | "Maps/c"
}

pub type Step =
  | install(Pick)
  | install_patches(Pick)  // to those of the files that the game has
  | install_again
  | roll_back
  | write(Spot)
  | delete(Spot)
  | install_updated(Pick, mine: Spot?)
  | roll_back_updated(mine: Spot?)

pub type Pick = Set<Spot> where it.size <= 4
pub type Steps = List<Step> where it.size <= 16

// Takes the steps, and then rolls back as far as it can.
pub fn play(steps: [Step]) {
  var model = Layers {}
  for path in own_paths {
    write_file("game/{path}", "own {path.lower_ascii()}")
    expect model.write(path.lower_ascii(), "own {path.lower_ascii()}")
  }

  for number, step in steps { take_step(edit model, step, number) }
  for _ in 0..copy model.stack.size { take_step(edit model, :roll_back, steps.size) }
}

fn take_step(edit model: Layers, step: Step, number: Int) {
  match step {
    :install(spots) => {
      layer = write_layer("p{number}", spots)
      run("install {layer.pack}", model.install(layer))
    }
    :install_patches(spots) => {
      layer = write_layer("p{number}", spots, model.own)
      run("install {layer.pack}", model.install(layer))
    }
    :install_updated(spots, mine) => {
      layer = write_layer("p{number}", spots)
      run_updated(edit model, "install {layer.pack}", layer, mine)
    }
    :roll_back_updated(mine) => run_updated(edit model, "rollback", none, mine)
    :install_again => if copy model.stack.last() is some(top) {
      run("install {top.pack}", model.install(top.as_installed()))
    }
    :roll_back => {
      outdated = model.outdated()
      run("rollback", model.roll_back(), named: outdated)
    }
    :write(spot) => if model.write(spot.path, "mine {number}") {
      write_file("game/{spelling(spot.path)}", "mine {number}")
    }
    :delete(spot) => if model.files().has(spot.path) or model.folders.has(spot.path) {
      model.delete(spot.path)
      path = spelling(spot.path)
      main_host().run_function(() => io.Folder.open_to_edit("game").remove_tree(path))
    }
  }

  contents = game_contents()
  expect contents.map(line => line.lower_ascii()).sorted() == model.contents()
  for path in own_paths {
    // The game's own file also keeps its spelling. Its folder may be one that the player made
    // again.
    line = contents.first_where(each => each.ends_with("=own {path.lower_ascii()}")) else continue
    expect line.contains("{path.trim_prefix("Data")}=")
  }

  expect texts_below("game/.modpack/kept").sorted() == model.kept.sorted()
  expect has_own_folder() == (model.stack.size + model.kept.size > 0)
  expect marked_by_status() == (model.stack.last()?.altered() else [])
}

fn write_layer(pack: Str, spots: Pick, to_patch: Map<Text, Text> = Map()) -> Layer {
  write_pack(pack, ["m"])
  make_folder("{pack}/m/files")
  var layer = Layer(pack, spots.map(spot => copy spot.path))
  for spot in spots {
    if to_patch.get(spot.path) is some(own) {
      write_patch("{pack}/m", spot.in_packs, own, "{pack} {spot.path}")
      layer.files[spot.path].made_from = own
    } else {
      write_file("{pack}/m/files/{spot.in_packs}", "{pack} {spot.path}")
    }
  }

  layer
}

fn run_updated(edit model: Layers, command: Str, next: Layer?, mine: Spot?) {
  paths: List<Text> = if mine is some(spot) { [spot.path] } else { [] }
  options = if mine is some(spot) { "--updated --mine {spot.in_packs}" } else { "--updated" }
  lines = model.update_lines(paths)
  run("{command} {options}", model.carry(next, paths), lines)
}

fn run(command: Str, should_succeed: Bool, first_lines: [Text] = [], named: [Text] = []) {
  before = texts_below("game")
  ran = run_command("{command} --game game")
  expect ran.exit_code == if should_succeed { 0 } else { 1 }

  // Every report is true of the game as the command leaves it.
  if should_succeed {
    printed = ran.stdout.lines().first_items(first_lines.size).map(line => "{line}\n")
    expect printed.map(line => line.trim().lower_ascii()) == first_lines
    expect ran.stdout == printed.join("") + run_command("status --game game").stdout
  } else {
    expect ran.stdout == "" and named.all(path => ran.stderr.lower_ascii().contains(path))
  }

  // Whatever the model says, no command destroys a file of the game's or the player's.
  after = texts_below("game")
  expect before.all(
    text => after.has(text) or not (text.starts_with("own") or text.starts_with("mine"))
  )
}

// Spells a path as the game does, as far as the game has it.
pub fn spelling(path: Str) -> Text {
  var spelled = copy path
  for line in game_contents() {
    known = line.cut('=').0.trim_suffix("/")
    if "{path}/".starts_with("{known.lower_ascii()}/") { spelled = known + path[known.size..] }
  }

  spelled
}

pub fn texts_below(path: Str) -> List<Text> {
  main_host().run_function(() => {
    here = io.Folder.open_to_read(".")
    if not here.exists(path) { return List<Text>() }
    files = here.walk(path, _ => true).filter(entry => entry.stat.kind is :file)
    files.map(entry => here.read_text("{path}/{entry.name}"))
  })
}

fn marked_by_status() -> List<Text> {
  ran = run_command("status --game game")
  expect ran.exit_code == 0
  marked = ran.stdout.lines().filter(line => line.ends_with("[changed or deleted since]"))
  marked.map(line => line.cut(' ').0.lower_ascii())
}
