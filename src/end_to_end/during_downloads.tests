// An update that comes while a plain install is downloading.
import server/scenarios { read_file, remove_file, wait, write_file }
import /src/scene {
  game_contents, has_own_folder, install, install_during, refusal, roll_back, status, write_delays,
  write_patch,
}
import ./fixtures { Update, plain, with_plain_game, with_two_packs }

test "an update during the downloads isn't buried by a patch of the old version" with scenarios {
  with_plain_game(() => {
    write_patch("p/m", "config.ini", "own config", "tweaked config")
    expect install_during(["m"], () => write_file("game/Config.ini", "new config"))
      == refusal("Config.ini changed in the game during the downloads")
    expect read_file("game/Config.ini") == "new config" and not has_own_folder()
  })
}

test "a file that appears during the downloads doesn't get a twin" with scenarios {
  with_plain_game(() => {
    write_file("p/m/files/b", "the mod's")
    expect install_during(["m"], () => write_file("game/B", "new"))
      == refusal("B appeared in the game during the downloads")
    expect game_contents() == ["B=new"] + plain
  })
}

// What a pack does at a path of the game's, and whether its result rests on what was there.
table Use            | path: Str    | rests_on_it: Bool {
  patched            | "Config.ini" | true
  patched_replaced   | "Config.ini" | true
  added              | "New.ini"    | true
  replaced           | "Config.ini" | false
  replaced_patched   | "Config.ini" | false
  patched_and_failed | "Config.ini" | false
  added_and_failed   | "New.ini"    | false
  untouched          | "Data/Sky"   | false
}

// Writes the sources of the mods a and b.
fn Use.write(self) {
  for mod in ["a", "b"] { write_file("p/{mod}/files/{mod}", mod) }
  match self {
    :patched | :patched_replaced | :patched_and_failed => {
      write_patch("p/a", "config.ini", "own config", "a's")
    }
    :added | :added_and_failed => write_file("p/a/files/new.ini", "a's")
    :replaced | :replaced_patched => write_file("p/a/files/config.ini", "a's")
    :untouched => {}
  }

  if self is :patched_replaced { write_file("p/b/files/config.ini", "b's") }
  if self is :replaced_patched { write_patch("p/b", "config.ini", "a's", "b's") }
  if self is :patched_and_failed | :added_and_failed { write_patch("p/a", "nothing", "x", "y") }
}

test "an update during the downloads refuses just the installs that rest on what it changed"
    with scenarios {
  (use, update) = (each(Use.all), each(Update.all))
  with_plain_game(() => {
    use.write()
    var before = game_contents(), updated = List<Text>()
    ran = install_during(["a?", "b"], () => {
      update.make(use.path)
      updated = game_contents()
    })

    if use.rests_on_it and updated != before {
      expect ran.exit_code == 1 and ran.stderr.lower_ascii().contains(use.path.lower_ascii())
    } else {
      expect ran == status() and roll_back().exit_code == 0
    }

    expect game_contents() == updated and not has_own_folder()
  })
}

test "however late a patch comes, it doesn't cover a file that changed during the downloads"
    with scenarios {
  (index_ms, download_ms) = each((0, 0), (0, 45_000), (45_000, 0))
  with_plain_game(() => {
    write_patch("p/m", "config.ini", each("own config", "new config"), "tweaked config")
    write_delays("p/m", index_ms, download_ms)
    ran = install_during(["m?"], () => write_file("game/Config.ini", "new config"))
    expect read_file("game/Config.ini") == "new config"

    // So the installs that succeed all leave out the same mods.
    expect ran == refusal("Config.ini changed in the game during the downloads")
      or ran.stdout.starts_with("p: 1 of 2 mods, 0 files\nleft out m:")
  })
}

test "a file that's saved unchanged during the downloads can still be patched" with scenarios {
  with_plain_game(() => {
    write_patch("p/m", "config.ini", "own config", "tweaked config")
    write_delays("p/m", 0, 45_000)
    expect install_during(["m"], () => Update.write_the_same.make("Config.ini")).exit_code == 0
    expect read_file("game/Config.ini") == "tweaked config"
  })
}

test "an update that's taken back during the downloads doesn't leave its patch" with scenarios {
  with_plain_game(() => {
    write_patch("p/m", "config.ini", "new config", "tweaked config")
    write_delays("p/m", 0, 40_000)
    expect install_during(["m"], () => {
      write_file("game/Config.ini", "new config")
      wait(20s)
      write_file("game/Config.ini", "own config")
    }) == refusal("Config.ini changed in the game during the downloads")
  })
}

test "an update to an installed file during the downloads is set aside, with a warning"
    with scenarios {
  with_two_packs(() => {
    _ = install("a")
    write_patch("p/m", "config.ini", "own config", "tweaked config")
    expect install_during(["m"], () => write_file("game/Config.ini", "new config")).stderr
      == "modpack: Config.ini had been changed, and a rollback brings that back\n"
    expect roll_back().exit_code == 0 and read_file("game/Config.ini") == "new config"
  })
}

test "installing the same again leaves an update that came during the downloads" with scenarios {
  with_plain_game(() => {
    write_patch("p/m", "config.ini", "own config", "tweaked config")
    _ = install_during(["m"], () => {})
    expect install_during(["m"], () => write_file("game/Config.ini", "new config")) == status()
    expect read_file("game/Config.ini") == "new config"
  })
}

test "a file that appears during the downloads isn't taken for the installed pack's"
    with scenarios {
  with_two_packs(() => {
    _ = install("b")
    remove_file("game/maps/isle")
    write_file("p/m/files/maps/isle", "the mod's")
    expect install_during(["m"], () => write_file("game/maps/ISLE", "new"))
      == refusal("maps/ISLE appeared in the game during the downloads")
  })
}
