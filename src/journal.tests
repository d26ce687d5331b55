import system { FakeDisk }
import ./state { Incoming }

with Fs, Disk, FileInfo, FileControl = FakeDisk.new()

// It replaces a file, turns a folder into a file and a file into a folder, and adds deep folders.
const sample = Journal {
  run: 1,
  outs: [
    Move { path: "Data/sky", slot: "o1" },
    Move { path: "Old/Deep/x", slot: "o2" },
    Move { path: "maps", slot: "o3" },
  ],
  removed_folders: ["Old", "Old/Deep"],
  made_folders: ["maps", "maps/new"],
  ins: [
    Incoming { path: "Data/sky", slot: "i1" },
    Incoming { path: "Old", slot: "i2" },
    Incoming { path: "maps/new/isle", slot: "i3" },
  ],
}

fn open_game() -> io.Folder { io.Folder.open_to_edit("game") }

fn set_up() {
  io.make_folders("game/.modpack/store")
  game = open_game()
  for folder in ["Data", "Old/Deep"] { game.make_folders(folder) }
  for move in sample.outs { game.save(move.path, move.slot) }
  for move in sample.ins { game.save(store.path_of(move.slot), move.slot) }
}

fn contents() -> List<Text> {
  game = open_game()
  game.walk("", _ => true).map(entry => {
    if entry.stat.kind is :file { "{entry.name}={game.read_text(entry.name)}" } else { entry.name }
  })
}

test "a journal is carried out, and undone" {
  set_up()
  before = contents()
  carry_out(open_game(), sample)
  Disk.restart(each(0..5))
  expect contents().filter(line => not line.starts_with(".modpack"))
    == ["Data", "Data/sky=i1", "Old=i2", "maps", "maps/new", "maps/new/isle=i3"]
  undo(open_game(), sample)
  expect contents() == before
}

test "a power cut at any step is undone, even if the power fails again during that" {
  set_up()
  before = contents()
  Disk.power_loss_after = each(0..24)
  carry_out(open_game(), sample) catch _ {}
  Disk.restart(each(0..4))

  Disk.power_loss_after = each(0..24)
  undo(open_game(), sample) catch _ {}
  Disk.restart(each(0..2))

  undo(open_game(), sample)
  expect contents() == before
}

test "a file that has appeared since the interruption stays, and the earlier one is kept" {
  set_up()
  game = open_game()
  move_out(game, sample.outs[0])
  game.save("Data/sky", "repaired")
  undo(game, sample)
  expect game.read_text("Data/sky") == "repaired"
  expect game.read_text(".modpack/kept/1-sky") == "o1"
}

test "a kept file never takes the place of another with its name" {
  set_up()
  game = open_game()
  for text in ["first", "second"] {
    move_out(game, sample.outs[0])
    game.save("Data/sky", text)
    undo(game, sample)
  }

  expect game.read_text(".modpack/kept/1-sky") == "o1"
  expect game.read_text(".modpack/kept/2-sky") == "first"
}

test "a file comes back even if its folder has been deleted since the interruption" {
  set_up()
  before = contents()
  move_out(open_game(), sample.outs[0])
  open_game().remove("Data")
  undo(open_game(), sample)
  expect contents() == before
}

test "a folder that has taken an added file's place since the interruption stays" {
  set_up()
  game = open_game()
  adding = Journal { run: 1, ins: [Incoming { path: "new", slot: "i1" }] }
  carry_out(game, adding)
  game.remove("new")
  game.make_folders("new")
  game.save("new/save", "mine")
  undo(game, adding)
  expect game.read_text("new/save") == "mine"
}
