import system { FakeDisk }
import ./plan { Draft }
import ./setup { Credit, File, Setup }
import ./tree

with Fs, Disk, FileInfo, FileControl = FakeDisk.new()

fn set_up() {
  io.make_folders("game")
  io.save("game/sky", "grey")
}

fn install_sky(color: Str) {
  with_game("game", game => {
    game.make_store()
    content = store.write(game.folder, "{game.state.next_run()}-sky", add => add(color))
    file = File { path: "SKY", digest: content.digest, slot: content.slot, credit: Credit {} }
    draft = Draft.new(tree.scan(game.folder), game.state)
    game.switch(draft.install(Setup { pack: color, mods: [], left_out: [], files: [file] }))
  })
}

fn roll_back() {
  with_game("game", game => game.switch(Draft.new(tree.scan(game.folder), game.state).roll_back()))
}

test "each rollback goes one setup back, and the last leaves no trace" {
  set_up()
  install_sky("blue")
  install_sky("red")
  expect io.read_text("game/sky") == "red"
  roll_back()
  expect io.read_text("game/sky") == "blue"
  roll_back()
  expect io.read_text("game/sky") == "grey" and io.list_names("game") == ["sky"]
}

test "a switch that fails at any change is undone at once" {
  set_up()
  install_sky("blue")
  Fs.failing_changes = [each(0..40)]
  install_sky("red") catch _ {
    expect io.read_text("game/sky") == "blue"
    return
  }

  expect io.read_text("game/sky") == "red"
}

test "a second run is refused" {
  set_up()
  with_game("game", _ => { expect install_sky("blue") fails Trouble.in_use })
}

test "damaged records are refused, and the backup stays" {
  set_up()
  install_sky("blue")
  if each(true, false) {
    io.remove("game/.modpack/state.json")
  } else {
    io.save("game/.modpack/state.json", "")
  }

  expect roll_back() fails Trouble.damaged(_)
  expect io.read_text("game/.modpack/store/1-out-0") == "grey"
}

test "a rollback whose backup is missing changes nothing" {
  set_up()
  install_sky("blue")
  io.remove("game/.modpack/store/1-out-0")
  expect roll_back() fails Trouble.damaged(".modpack/store/1-out-0 is missing, and should hold sky")
  expect io.read_text("game/sky") == "blue"
}

test "a damaged journal is refused, and nothing is cleaned up" {
  set_up()
  install_sky("blue")
  io.rename("game/sky", "game/.modpack/store/2-out-0")
  io.save("game/.modpack/journal.json", `{"run": 2, "outs": [`)
  expect roll_back() fails Trouble.damaged(_)
  expect io.list_names("game/.modpack/store") == ["1-out-0", "2-out-0"]
}
