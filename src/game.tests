import system { FakeDisk }
import ./plan { Draft }
import ./setup { Credit, File, Setup }
import ./tree

with Fs, Disk, FileInfo, FileControl = FakeDisk.new()

fn set_up() {
  io.make_folders("game")
  io.save("game/sky", "grey")
}

fn plan_sky(game: Game, color: Str) -> Plan {
  game.make_store()
  content = store.write(game.folder, "{game.state.next_run()}-sky", add => add(color))
  file = File { path: "SKY", digest: content.digest, slot: content.slot, credit: Credit {} }
  draft = Draft.new(tree.scan(game.folder), game.state)
  draft.install(Setup { pack: color, mods: [], left_out: [], files: [file] })
}

fn install_sky(color: Str) {
  _ = with_game("game", game => game.switch(plan_sky(game, color)))
}

fn roll_back() {
  _ = with_game(
    "game",
    game => game.switch(Draft.new(tree.scan(game.folder), game.state).roll_back()),
  )
}

test "each rollback goes one setup back, and the last leaves no trace" {
  set_up()
  install_sky("blue")
  install_sky("red")
  expect io.read_text("game/sky") == "red"
  roll_back()
  expect io.read_text("game/sky") == "blue"
  roll_back()
  expect io.read_text("game/sky") == "grey" and io.list_names("game") == ["sky"]
}

test "a switch that fails at any change is undone at once" {
  set_up()
  install_sky("blue")
  Fs.failing_changes = [each(0..40)]
  install_sky("red") catch _ {
    expect io.read_text("game/sky") == "blue"
    return
  }

  expect io.read_text("game/sky") == "red"
}

test "a pack that only adds files is rolled back though its empty store has been dropped" {
  io.make_folders("game")
  install_sky("blue")
  io.remove("game/.modpack/store")
  roll_back()
  expect io.list_names("game").is_empty()
}

test "the installer needs none of its empty folders, wherever a switch has stopped" {
  io.make_folders("game")
  has_pack = each(false, true)
  if has_pack { install_sky("blue") }
  Disk.power_loss_after = each(0..40)
  (if has_pack and each(true, false) { roll_back() } else { install_sky("red") }) catch _ {}
  Disk.restart(0)

  game = io.Folder.open_to_edit("game")
  for folder in [store.folder, kept.folder, own_folder] { _ = game.remove_folder_if_empty(folder) }
  while with_game("game", held => held.state.setups.size > 0) { roll_back() }
  expect io.list_names("game").is_empty()
}

test "a second run is refused" {
  set_up()
  with_game("game", _ => { expect install_sky("blue") fails Obstacle.in_use })
}

test "damaged records are refused, and the backup stays" {
  set_up()
  install_sky("blue")
  if each(true, false) {
    io.remove("game/.modpack/state.json")
  } else {
    io.save("game/.modpack/state.json", "")
  }

  expect roll_back() fails Obstacle.damaged(_)
  expect io.read_text("game/.modpack/store/1-out-0") == "grey"
}

test "a rollback whose backup is missing changes nothing" {
  set_up()
  install_sky("blue")
  io.remove("game/.modpack/store/1-out-0")
  expect roll_back() fails Obstacle.missing_backups(
    ".modpack/store/1-out-0 is missing, and should hold sky"
  )
  expect io.read_text("game/sky") == "blue"
}

test "a backup that was recorded without a digest is still restored" {
  set_up()
  install_sky("blue")
  folder = io.Folder.open_to_edit("game")
  saved = folder.read_text(state_file)
  older = saved.replace(`"backup_digests":{"1-out-0":"` + digest.of("grey") + `"},`, "")
  expect older != saved
  folder.save(state_file, older)
  install_sky("red")
  roll_back()
  roll_back()
  expect io.read_text("game/sky") == "grey"
}

test "a damaged journal is refused, and nothing is cleaned up" {
  set_up()
  install_sky("blue")
  io.rename("game/sky", "game/.modpack/store/2-out-0")
  io.save("game/.modpack/journal.json", `{"run": 2, "outs": [`)
  expect roll_back() fails Obstacle.damaged(_)
  expect io.list_names("game/.modpack/store") == ["1-out-0", "2-out-0"]
}

test "a backup isn't cleaned up because its journal has been deleted" {
  set_up()
  with_game("game", game => {
    journal.carry_out(game.folder, plan_sky(game, "blue").journal)
  })

  expect with_game("game", _ => {}) fails Obstacle.damaged(
    ".modpack/store/1-out-0 came from the game, but there's no record of it"
  )
  expect Fs.files.get("game/.modpack/store/1-out-0") == copy "grey".bytes
}

test "no file of the game's or the player's is destroyed, however stale the records are" {
  set_up()
  var states: List<Text> = ["\{}"]
  install_sky("blue")
  states.push(io.read_text("game/.modpack/state.json"))
  io.save("game/sky", "mine")
  install_sky("red")
  states.push(io.read_text("game/.modpack/state.json"))

  Disk.power_loss_after = each(0..30)
  (if each(true, false) { install_sky("green") } else { roll_back() }) catch _ {}
  Disk.restart(0)
  io.save("game/.modpack/state.json", each(states))
  if each(true, false) { io.remove("game/.modpack/journal.json") }

  while with_game("game", game => game.state.setups.size > 0) catch _ { false } {
    roll_back() catch _ { break }
  }

  for text in ["grey", "mine"] { expect Fs.files.any((_, content) => content == text.bytes) }
}

test "an edit that's made between a crash and its recovery stays, until a rollback keeps it" {
  set_up()
  install_sky("blue")

  // This is what a run leaves if it's killed just before it saves the state.
  folder = io.Folder.open_to_edit("game")
  plan = plan_sky(Game { state: load_state(folder), folder: io.Folder.open_to_edit("game") }, "red")
  save_journal(folder, plan.journal)
  journal.carry_out(folder, plan.journal)
  io.save("game/sky", "mine")

  with_game("game", _ => {})
  expect io.read_text("game/sky") == "mine" and io.read_text("game/.modpack/kept/1-sky") == "blue"
  roll_back()
  expect io.read_text("game/sky") == "grey" and io.read_text("game/.modpack/kept/2-sky") == "mine"
}

test "a rollback that fails at any change can still bring back the player's edit" {
  set_up()
  install_sky("blue")
  io.save("game/sky", "mine")
  install_sky("red")
  Fs.failing_changes = [each(0..20)]
  roll_back() catch _ {
    expect io.read_text("game/sky") == "red"
    roll_back()
  }

  expect io.read_text("game/sky") == "mine"
}

test "a file stays kept after a power cut, though the run that kept it stopped before its sync" {
  set_up()
  for color in ["blue", "green"] { install_sky(color) }
  io.save("game/sky", "mine")
  folder = io.Folder.open_to_edit("game")
  state = load_state(folder)
  commit(folder, Draft.new(tree.scan(folder), state).roll_back())
  folder.make_folders(kept.folder)
  folder.rename_new(store.path_of("3-out-0"), "{kept.folder}/1-sky", durable: false)

  install_sky("red")
  Disk.restart(each(0..8))
  roll_back()
  expect io.read_text("game/sky") == "blue" and io.read_text("game/.modpack/kept/1-sky") == "mine"
}
