// Runs the real main on a simulated machine. The tests of the commands on a game are in
// end_to_end/, which has a file for each subject.
import file_details
import io
import tasks
import server/scenarios {
  CommandResult, check_all_or_nothing, check_concurrent, main_host, power_loss, read_file,
  remove_file, run_command, start_command, wait, write_file,
}
import ./scene {
  game_contents, has_own_folder, install, install_during, mode_of, move_behind_link, refusal,
  roll_all_the_way_back, roll_back, roll_back_updated, set_mode, status, stored_starting_with,
  write_delays, write_pack, write_patch,
}
import ./upsets { KillPoint, Killed, Victim, Upset, Upsets, WayOn }
import ./end_to_end/fixtures {
  Fate, Update, plain, with_a, with_b, with_plain_game, with_two_packs,
}

pub fn with_machine(files: [(Str, [u8])] = [], test_it: fn()) {
  scenarios.run(main, autostart: false, files: files, test_it)
}

test "an update during the downloads isn't buried by a patch of the old version" with scenarios {
  with_plain_game(() => {
    write_patch("p/m", "config.ini", "own config", "tweaked config")
    expect install_during(["m"], () => write_file("game/Config.ini", "new config"))
      == refusal("Config.ini changed in the game during the downloads")
    expect read_file("game/Config.ini") == "new config" and not has_own_folder()
  })
}

test "a file that appears during the downloads doesn't get a twin" with scenarios {
  with_plain_game(() => {
    write_file("p/m/files/b", "the mod's")
    expect install_during(["m"], () => write_file("game/B", "new"))
      == refusal("B appeared in the game during the downloads")
    expect game_contents() == ["B=new"] + plain
  })
}

// What a pack does at a path of the game's, and whether its result rests on what was there.
table Use            | path: Str    | rests_on_it: Bool {
  patched            | "Config.ini" | true
  patched_replaced   | "Config.ini" | true
  added              | "New.ini"    | true
  replaced           | "Config.ini" | false
  replaced_patched   | "Config.ini" | false
  patched_and_failed | "Config.ini" | false
  added_and_failed   | "New.ini"    | false
  untouched          | "Data/Sky"   | false
}

// Writes the sources of the mods a and b.
fn Use.write(self) {
  for mod in ["a", "b"] { write_file("p/{mod}/files/{mod}", mod) }
  match self {
    :patched | :patched_replaced | :patched_and_failed => {
      write_patch("p/a", "config.ini", "own config", "a's")
    }
    :added | :added_and_failed => write_file("p/a/files/new.ini", "a's")
    :replaced | :replaced_patched => write_file("p/a/files/config.ini", "a's")
    :untouched => {}
  }

  if self is :patched_replaced { write_file("p/b/files/config.ini", "b's") }
  if self is :replaced_patched { write_patch("p/b", "config.ini", "a's", "b's") }
  if self is :patched_and_failed | :added_and_failed { write_patch("p/a", "nothing", "x", "y") }
}

test "an update during the downloads refuses just the installs that rest on what it changed"
    with scenarios {
  (use, update) = (each(Use.all), each(Update.all))
  with_plain_game(() => {
    use.write()
    var before = game_contents(), updated = List<Text>()
    ran = install_during(["a?", "b"], () => {
      update.make(use.path)
      updated = game_contents()
    })

    if use.rests_on_it and updated != before {
      expect ran.exit_code == 1 and ran.stderr.lower_ascii().contains(use.path.lower_ascii())
    } else {
      expect ran == status() and roll_back().exit_code == 0
    }

    expect game_contents() == updated and not has_own_folder()
  })
}

test "however late a patch comes, it doesn't cover a file that changed during the downloads"
    with scenarios {
  (index_ms, download_ms) = each((0, 0), (0, 45_000), (45_000, 0))
  with_plain_game(() => {
    write_patch("p/m", "config.ini", each("own config", "new config"), "tweaked config")
    write_delays("p/m", index_ms, download_ms)
    ran = install_during(["m?"], () => write_file("game/Config.ini", "new config"))
    expect read_file("game/Config.ini") == "new config"

    // So the installs that succeed all leave out the same mods.
    expect ran == refusal("Config.ini changed in the game during the downloads")
      or ran.stdout.starts_with("p: 1 of 2 mods, 0 files\nleft out m:")
  })
}

test "a file that's saved unchanged during the downloads can still be patched" with scenarios {
  with_plain_game(() => {
    write_patch("p/m", "config.ini", "own config", "tweaked config")
    write_delays("p/m", 0, 45_000)
    expect install_during(["m"], () => Update.write_the_same.make("Config.ini")).exit_code == 0
    expect read_file("game/Config.ini") == "tweaked config"
  })
}

test "an update that's taken back during the downloads doesn't leave its patch" with scenarios {
  with_plain_game(() => {
    write_patch("p/m", "config.ini", "new config", "tweaked config")
    write_delays("p/m", 0, 40_000)
    expect install_during(["m"], () => {
      write_file("game/Config.ini", "new config")
      wait(20s)
      write_file("game/Config.ini", "own config")
    }) == refusal("Config.ini changed in the game during the downloads")
  })
}

test "an update to an installed file during the downloads is set aside, with a warning"
    with scenarios {
  with_two_packs(() => {
    _ = install("a")
    write_patch("p/m", "config.ini", "own config", "tweaked config")
    expect install_during(["m"], () => write_file("game/Config.ini", "new config")).stderr
      == "modpack: Config.ini had been changed, and a rollback brings that back\n"
    expect roll_back().exit_code == 0 and read_file("game/Config.ini") == "new config"
  })
}

test "installing the same again leaves an update that came during the downloads" with scenarios {
  with_plain_game(() => {
    write_patch("p/m", "config.ini", "own config", "tweaked config")
    _ = install_during(["m"], () => {})
    expect install_during(["m"], () => write_file("game/Config.ini", "new config")) == status()
    expect read_file("game/Config.ini") == "new config"
  })
}

test "a file that appears during the downloads isn't taken for the installed pack's"
    with scenarios {
  with_two_packs(() => {
    _ = install("b")
    remove_file("game/maps/isle")
    write_file("p/m/files/maps/isle", "the mod's")
    expect install_during(["m"], () => write_file("game/maps/ISLE", "new"))
      == refusal("maps/ISLE appeared in the game during the downloads")
  })
}

// Returns a line for each kept file, and checks that the command named each one.
fn kept_by(ran: CommandResult) -> List<Text> {
  kept = scene.kept_files()
  expect ran.stderr.lines().size == kept.size
  for (name, _) in kept { expect ran.stderr.contains(" game/.modpack/kept/{name}\n") }
  kept.map(((name, text)) => "{name}={text}")
}

test "a rollback after an update leaves the updated game, and keeps the old backups"
    with scenarios {
  with_two_packs(() => {
    _ = install("a")
    write_file("game/Config.ini", "new config")
    remove_file("game/Data/Sky")
    write_file("game/Maps/Isle/hut", "new hut")
    updated = game_contents()
    expect roll_back_updated() == CommandResult {
      stdout: "updated Config.ini\ngone Data/Sky\nupdated Maps/Isle/hut\nno pack is installed\n",
      stderr: """
        modpack: the old backup of Data/Sky is kept as game/.modpack/kept/1-Sky
        modpack: the old backup of Config.ini is kept as game/.modpack/kept/1-Config.ini

        """,
    }

    expect game_contents() == updated
    expect scene.kept_files() == [("1-Config.ini", "own config"), ("1-Sky", "own sky")]
    expect status() == CommandResult { stdout: "no pack is installed\n" }
    expect roll_back_updated() == roll_back()
  })
}

// What an update makes of the pack's Data/Sky, and what the game then has there.
table Rewrite | line: Str          | leaves: List<Text>                     | keeps_backup: Bool {
  new_bytes   | "updated Data/Sky" | ["Data/", "Data/Sky=new"]              | true
  old_bytes   | "updated Data/Sky" | ["Data/", "Data/Sky=own sky"]          | false
  respelled   | "updated Data/Sky" | ["DATA/", "DATA/sky=new"]              | true
  to_folder   | "updated Data/Sky" | ["Data/", "Data/Sky/", "Data/Sky/a=a"] | true
  to_link     | "updated Data/Sky" | ["Data/", "Data/Sky/"]                 | true
  deleted     | "gone Data/Sky"    | ["Data/"]                              | true
  no_folder   | "gone Data/Sky"    | []                                     | true
  under_file  | "gone Data/Sky"    | ["Data=new"]                           | true
}

fn Rewrite.make(self) {
  main_host().run_function(() => io.remove_tree("game/Data"))
  match self {
    :new_bytes => write_file("game/Data/Sky", "new")
    :old_bytes => write_file("game/Data/Sky", "own sky")
    :respelled => write_file("game/DATA/sky", "new")
    :to_folder => write_file("game/Data/Sky/a", "a")
    :to_link => {
      scene.make_folder("game/Data")
      main_host().run_function(() => file_details.make_symlink("../Config.ini", "game/Data/Sky"))
    }
    :deleted => scene.make_folder("game/Data")
    :no_folder => {}
    :under_file => write_file("game/Data", "new")
  }
}

test "whatever an update leaves at a path becomes the game's own" with scenarios {
  rewrite = each(Rewrite.all)
  with_two_packs(() => {
    _ = install("a")
    rewrite.make()
    ran = roll_back_updated()
    expect ran.exit_code == 0 and ran.stdout == "{rewrite.line}\nno pack is installed\n"
    expect game_contents() == ["Config.ini=own config"] + rewrite.leaves
    expect kept_by(ran) == if rewrite.keeps_backup { ["1-Sky=own sky"] } else { [] }
    expect has_own_folder() == rewrite.keeps_backup
  })
}

test "a rollback after an update drops every setup, and keeps what the player changed in them"
    with scenarios {
  with_two_packs(() => {
    _ = install("a")
    write_file("game/Data/Sky", "my sky")
    _ = install("b")
    ran = roll_back_updated()
    expect ran.exit_code == 0 and ran.stdout == "no pack is installed\n"
    expect game_contents() == plain and kept_by(ran) == ["1-Sky=my sky"]
    expect roll_back().exit_code == 1
  })
}

test "after an update, only the backups that are still needed have to be sound" with scenarios {
  with_two_packs(() => {
    for pack in ["b", "a"] { _ = install(pack) }
    write_file("game/Data/Sky", "new sky")
    text = each("own sky", "b isle", "own config")
    [path] = stored_starting_with(text) else panic("one stored file has that text")
    fate = each(Fate.damaged, Fate.missing)
    if fate is :damaged { write_file(path, "noise") } else { remove_file(path) }

    before = (game_contents(), status())
    ran = roll_back_updated()
    if text != "own config" {
      expect ran.exit_code == 0
      expect game_contents() == ["Config.ini=own config", "Data/", "Data/Sky=new sky"]
      expect kept_by(ran).any(line => line.ends_with("=noise")) == (fate is :damaged)
    } else if fate is :damaged {
      expect ran.exit_code == 4 and ran.stdout == "updated Data/Sky\nno pack is installed\n"
    } else {
      expect ran.exit_code == 1 and ran.stdout == "" and (game_contents(), status()) == before
    }
  })
}

test "a dropped file that can't be read is kept" with scenarios {
  with_two_packs(() => {
    for pack in ["b", "a"] { _ = install(pack) }
    write_file("game/Data/Sky", "new sky")
    for path in stored_starting_with("own sky") + stored_starting_with("b isle") {
      set_mode(path.trim_prefix("game/"), 0)
    }

    ran = roll_back_updated()
    for name in ["1-Sky", "1-isle"] { set_mode(".modpack/kept/{name}", 0o600) }
    expect ran.exit_code == 0 and kept_by(ran) == ["1-Sky=own sky", "1-isle=b isle"]
  })
}

test "an update is judged by the installed spelling, and not at all through a link" with scenarios {
  with_two_packs(() => {
    _ = install("a")
    for path in ["CONFIG.INI", "Data/SKY", "Data/Sky"] { write_file("game/{path}", "new") }
    move_behind_link("Maps")
    expect roll_back_updated() == refusal("Maps/Isle/hut is behind Maps, which isn't a real folder")
    main_host().run_function(() => io.remove("game/Maps"))
    expect roll_back_updated().stdout
      == "updated Data/Sky\ngone Maps/Isle/hut\nno pack is installed\n"
    expect game_contents()
      == ["CONFIG.INI=new", "Config.ini=own config", "Data/", "Data/SKY=new", "Data/Sky=new"]
  })
}

test "an update's lines are in the report's order, and no name can forge one" with scenarios {
  with_plain_game(() => {
    write_pack("p", ["m", "n"])
    for path in ["m/files/c\nd", "m/files/B", "n/files/a"] { write_file("p/{path}", "") }
    _ = install("p")
    for path in ["a", "B", "c\nd"] { remove_file("game/{path}") }
    expect roll_back_updated().stdout == "gone a\ngone B\ngone c\u{fffd}d\nno pack is installed\n"
  })
}

test "a file that the player names is kept, and the plain game stays as it was there"
    with scenarios {
  with_two_packs(() => {
    _ = install("a")
    write_file("game/Config.ini", "my config")
    write_file("game/Maps/Isle/hut", "my hut")
    is_deleted = each(true, false)
    if is_deleted { remove_file("game/Data/Sky") }

    ran = roll_back_updated(
      "--mine CONFIG.INI --mine data/sky --mine maps/ISLE/hut --mine data/SKY"
    )
    expect ran.exit_code == 0 and ran.stdout == "no pack is installed\n"
    expect game_contents() == plain and kept_by(ran) == ["1-Config.ini=my config", "1-hut=my hut"]
  })
}

test "--mine is refused without --updated, or for a path that isn't the pack's" with scenarios {
  with_two_packs(() => {
    expect roll_back_updated("--mine Config.ini")
      == refusal("--mine names no file of an installed pack: Config.ini")

    for pack in ["a", "b"] { _ = install(pack) }
    write_file("game/Config.ini", "new config")
    before = (game_contents(), status())
    expect roll_back_updated("--mine Data/Sky --mine config.ini --mine maps")
      == refusal("--mine names no file of an installed pack: Data/Sky, maps")

    expect install("a --updated --mine Data/Sky")
      == refusal("--mine names no file of an installed pack: Data/Sky")

    ran = run_command("{each("rollback", "install a")} --game game --mine Config.ini")
    expect ran.exit_code == 2 and ran.stdout == "" and ran.stderr.contains("--mine needs --updated")
    expect (game_contents(), status()) == before
    expect roll_back().exit_code == 0 and game_contents() == with_a
  })
}

test "an install after an update covers what fits, and a rollback then gives the updated game"
    with scenarios {
  rewrite = each(Rewrite.all)
  with_two_packs(() => {
    _ = install("a")
    rewrite.make()
    write_pack("c", ["m?"])
    write_file("c/m/files/data/sky", "c sky")
    ran = install("c --updated")
    expect ran.exit_code == 0 and ran.stdout == "{rewrite.line}\n{status().stdout}"
    expect kept_by(ran) == if rewrite.keeps_backup { ["1-Sky=own sky"] } else { [] }

    fits = rewrite is not :to_folder | :to_link | :under_file
    expect ran.stdout.contains("left out m: data/sky doesn't fit the game") == not fits
    expect game_contents().filter(line => line.ends_with("=c sky")) == match rewrite {
      :new_bytes | :old_bytes => ["Data/Sky=c sky"]
      :respelled => ["DATA/sky=c sky"]
      :deleted => ["Data/sky=c sky"]
      :no_folder => ["data/sky=c sky"]
      :to_folder | :to_link | :under_file => []
    }

    expect roll_back() == CommandResult { stdout: "no pack is installed\n" }
    expect game_contents() == ["Config.ini=own config"] + rewrite.leaves
  })
}

test "an install after an update drops the earlier setups, though nothing has changed"
    with scenarios {
  with_two_packs(() => {
    _ = install("a")
    write_file("game/Data/Sky", "my sky")
    report = install("b").stdout
    ran = install("b --updated")
    expect ran.exit_code == 0 and ran.stdout == report and game_contents() == with_b
    expect kept_by(ran) == ["1-Sky=my sky"]
    expect roll_back().stdout == "no pack is installed\n" and game_contents() == plain
  })
}

test "with no pack installed, --updated makes no difference" with scenarios {
  with_two_packs(() => {
    expect roll_back_updated() == roll_back()
    ran = install("a --updated")
    expect ran == status() and game_contents() == with_a
    expect roll_back().exit_code == 0 and game_contents() == plain and not has_own_folder()
  })
}

test "an updated file and its folder keep their permissions, though the pack added them"
    with scenarios {
  with_two_packs(() => {
    _ = install("b")
    write_file("game/maps/isle", "new isle")
    set_mode("maps/isle", 0o500)
    set_mode("maps", 0o700)
    for command in ["install b --updated", "rollback"] {
      expect run_command("{command} --game game").exit_code == 0
      expect mode_of("maps/isle") == 0o500 and mode_of("maps") == 0o700
    }

    expect game_contents() == plain + ["maps/", "maps/isle=new isle"]
  })
}

test "two spellings of an installed file refuse an install after an update" with scenarios {
  with_two_packs(() => {
    _ = install("a")
    write_file("game/Data/SKY", "new sky")
    expect install("b --updated {each("", "--mine data/sky")}")
      == refusal("the game has both Data/SKY and Data/Sky")
  })
}

test "an install after an update is refused just if an installed file changes during the downloads"
    with scenarios {
  (earlier, during) = (each(Update.write_the_same, Update.write, Update.delete), each(Update.all))
  with_two_packs(() => {
    for pack in ["b", "a"] { _ = install(pack) }
    earlier.make("Data/Sky")
    if earlier is :write { write_file("game/Data/Sky", "new sky") }
    var before = game_contents(), updated = List<Text>()
    ran = install_during([], "--updated {each("", "--mine data/sky")}", () => {
      during.make("Data/Sky")
      updated = game_contents()
    })

    if updated == before {
      expect ran.exit_code == 0
    } else {
      expect ran == refusal("Data/Sky changed in the game during the downloads")
      expect game_contents() == updated and scene.kept_files().is_empty()
      expect roll_back().stdout.starts_with("b: ")
    }
  })
}

test "every installed file that changes is named, even if that fails a required mod's patch"
    with scenarios {
  with_two_packs(() => {
    _ = install("a")
    write_file("game/Config.ini", "new config")
    write_patch("p/m", "config.ini", "new config", "tweaked config")
    write_delays("p/m", 0, each(0, 45_000))
    expect install_during([each("m", "m?")], "--updated", () => {
      for path in ["Config.ini", "Data/Sky"] { write_file("game/{path}", "newer") }
    }) == refusal("Config.ini, Data/Sky changed in the game during the downloads")
  })
}

test "a pack is carried across two updates, and no old version comes back" with scenarios {
  files: [(Str, [u8])] = [
    ("game/Data/Sky.txt", "sky 1"),
    ("game/Settings.ini", "v1"),
    ("game/keys.cfg", "k1"),
  ]
  with_machine(files, () => {
    write_pack("Winter", ["snow", "tweak?", "wasd"])
    write_file("Winter/snow/files/data/sky.txt", "snow")
    write_file("Winter/snow/files/Maps/Glacier.txt", "ice")
    write_patch("Winter/tweak", "settings.ini", "v1", "v1+t")
    write_patch("Winter/wasd", "keys.cfg", "k1", "k1+w")
    expect install("Winter") == CommandResult {
      stdout: """
        Winter: 3 of 3 mods, 4 files
        Data/Sky.txt      snow
        keys.cfg          (game), patched by wasd
        Maps/Glacier.txt  snow
        Settings.ini      (game), patched by tweak

        """,
    }

    write_file("game/Data/Sky.txt", "sky 2")
    write_file("game/Settings.ini", "v2")
    write_file("game/keys.cfg", "my keys")
    write_pack("Strict", ["oldtweak"])
    write_patch("Strict/oldtweak", "settings.ini", "v1", "v1+t")
    expect install("Strict --updated") == refusal(
      "the required mod oldtweak failed: "
        + "its patch to settings.ini was made for another version of the file"
    )

    carried = install("Winter --updated --mine KEYS.CFG --mine maps/glacier.txt")
    expect carried.exit_code == 0 and carried.stdout == """
      updated Data/Sky.txt
      updated Settings.ini
      Winter: 2 of 3 mods, 3 files
      left out tweak: its patch to settings.ini was made for another version of the file
      Data/Sky.txt      snow
      keys.cfg          (game), patched by wasd
      Maps/Glacier.txt  snow

      """
    expect kept_by(carried) == ["1-Settings.ini=v1", "1-Sky.txt=sky 1", "1-keys.cfg=my keys"]

    write_pack("Spring", ["thaw"])
    write_patch("Spring/thaw", "Data/Sky.txt", "sky 2", "sky 2+thaw")
    write_patch("Spring/thaw", "Settings.ini", "v2", "v2+thaw")
    write_file("Spring/thaw/files/Extra.txt", "thaw")
    expect install("Spring") == CommandResult {
      stdout: """
        Spring: 1 of 1 mod, 3 files
        Data/Sky.txt  (game), patched by thaw
        Extra.txt     thaw
        Settings.ini  (game), patched by thaw

        """,
    }

    write_file("game/Data/Sky.txt", "sky 3")
    write_file("game/Extra.txt", "extra 3")
    expect roll_back_updated("--mine nowhere.txt")
      == refusal("--mine names no file of an installed pack: nowhere.txt")
    stray = run_command("rollback --game game --mine Extra.txt")
    expect stray.exit_code == 2 and stray.stdout == ""
    expect roll_back_updated() == CommandResult {
      stdout: "updated Data/Sky.txt\nupdated Extra.txt\nno pack is installed\n",
      stderr: "modpack: the old backup of Data/Sky.txt is kept as game/.modpack/kept/2-Sky.txt\n",
    }

    write_pack("Summer", ["sun"])
    for (path, own) in [
      ("Data/Sky.txt", "sky 3"),
      ("Extra.txt", "extra 3"),
      ("keys.cfg", "k1"),
      ("Settings.ini", "v2"),
    ] {
      write_patch("Summer/sun", path, own, "{own}+sun")
    }

    expect install("Summer") == CommandResult {
      stdout: """
        Summer: 1 of 1 mod, 4 files
        Data/Sky.txt  (game), patched by sun
        Extra.txt     (game), patched by sun
        keys.cfg      (game), patched by sun
        Settings.ini  (game), patched by sun

        """,
    }
  })
}

test "Ctrl-C stops the downloads, and leaves no trace" with scenarios {
  with_two_packs(() => {
    write_delays("a/m", 0, 60_000)
    process = start_command("install a --game game")
    wait(10s)
    process.signal(:int)
    expect process.wait_for_exit(1s) == 130 and process.stderr() == "modpack: interrupted\n"
    expect game_contents() == plain and not has_own_folder()
  })
}

test "Ctrl-C at any moment leaves one whole setup, and the exit code says which" with scenarios {
  with_two_packs(() => {
    _ = install("a")
    process = start_command("install b --game game")
    _ = tasks.sleep(1ms * each(0..200))
    process.signal(:int)
    if process.wait_for_exit(1m) == 0 {
      expect game_contents() == with_b
    } else {
      expect process.exit_code() == 130 and game_contents() == with_a
    }
  })
}

// Each way of switching, with the command that leads up to it and the game before and after.
table Switch     | earlier: List<Text> | command: Str            | before: List<Text> | after: List<Text> {
  first_install  | []                  | "install a --game game" | plain              | with_a
  second_install | ["a"]               | "install b --game game" | with_a             | with_b
  back_to_pack   | ["a", "b"]          | "rollback --game game"  | with_b             | with_a
  back_to_plain  | ["a"]               | "rollback --game game"  | with_a             | plain
}

test "after a kill, a power cut or a failing disk, the game has one whole setup" with scenarios {
  switch = each(Switch.all)
  with_two_packs(() => {
    write_pack("b", ["m"])
    for pack in switch.earlier { expect install(pack).exit_code == 0 }
    ran = simulate(() => run_command(switch.command))

    expect status().exit_code == 0
    contents = game_contents()
    expect contents == switch.after or (contents == switch.before and ran.exit_code != 0)
    power_loss()
    expect game_contents() == contents

    // No backup has been lost or mixed up on the way.
    _ = roll_all_the_way_back()
    expect game_contents() == plain and not has_own_folder()
  })
}

test "whatever fails, a chain of add-ons is installed with its base or not at all" with scenarios {
  breaks = each(false, true)
  with_plain_game(() => {
    write_pack("p", ["base?", "a? needs base", "b? needs a", "fallback?"])
    write_file("p/base/files/data/sky", "base sky")
    write_delays("p/base", 0, 10_000, breaks)
    write_patch("p/a", "config.ini", "own config", "a")
    write_patch("p/b", "config.ini", "a", "b")
    write_patch("p/fallback", "config.ini", "own config", "fallback")
    _ = simulate(() => install("p"))

    // A fault in reading a source can leave out any of the mods.
    expect status().exit_code == 0
    configs: List<Text?> = if read_file("game/Data/Sky") == "base sky" {
      ["own config", "fallback", "a", "b"]
    } else {
      ["own config", "fallback"]
    }

    expect configs.has(read_file("game/Config.ini"))
    _ = roll_all_the_way_back()
    expect game_contents() == plain and not has_own_folder()
  })
}

test "a switch survives a second failure during its recovery" with scenarios {
  switch = each(Switch.all)
  with_two_packs(() => {
    write_pack("b", ["m"])
    for pack in switch.earlier { expect install(pack).exit_code == 0 }
    check_all_or_nothing(switch.command, reads: ["status --game game"])
  })
}

const abc: List<Text> = ["a", "b", "c"]

// The game's a, b and c hold v1, and the pack p covers them.
fn with_abc(test_it: fn()) {
  with_machine(() => {
    write_pack("p", ["m"])
    for name in abc {
      write_file("game/{name}", "v1")
      write_file("p/m/files/{name}", "mod")
    }

    test_it()
  })
}

// A switch of a, b and c changes the disk in this order: it syncs its journal (1), takes the three
// files out (2 to 4), syncs the store and the game (5 and 6), and puts the others in (7 to 9).
const taking_a_out = 2
const taking_b_out = 3
const putting_a_in = 7
const putting_b_in = 8

// Such a switch has been recorded within this many changes.
const whole_switch = 16

// The first install numbers its backups as they leave the game, and its one mod's downloads
// likewise.
const backup_of_a: Str = ".modpack/store/1-out-0"
const backup_of_c: Str = ".modpack/store/1-out-2"
const download_of_c: Str = ".modpack/store/1-0-2"

test "an update after a killed rollback leaves no old version" with scenarios {
  with_abc(() => {
    _ = install("p")
    expect scene.kill_after("rollback", taking_b_out) and game_contents() == ["c=mod"]
    for name in abc { write_file("game/{name}", "v2") }
    if each(false, true) { expect status().exit_code == 0 }
    ran = roll_back_updated()
    expect game_contents() == ["a=v2", "b=v2", "c=v2"]
    expect ran.exit_code == 0
    expect ran.stdout == "updated a\nupdated b\nupdated c\nno pack is installed\n"
  })
}

test "an update after a killed install leaves no old version" with scenarios {
  with_abc(() => {
    expect scene.kill_after("install p", taking_b_out) and game_contents() == ["c=v1"]
    for name in abc { write_file("game/{name}", "v2") }
    if each(false, true) { expect status().exit_code == 0 }
    expect install("p --updated").exit_code == 0 and roll_back().exit_code == 0
    expect game_contents() == ["a=v2", "b=v2", "c=v2"]
  })
}

test "a backup that's lost after a kill is named, and the mod's files don't pass for the game"
    with scenarios {
  with_machine([("game/a", "own a"), ("game/b", "own b")], () => {
    write_pack("p", ["m"])
    for name in ["a", "b", "n", "z"] { write_file("p/m/files/{name}", "mod") }
    putting_n_in = 8  // Only two files go out here, so the third is in by then.
    expect scene.kill_after("install p", putting_n_in)
      and game_contents() == ["a=mod", "b=mod", "n=mod"]
    remove_file("game/{backup_of_a}")
    for command in ["status", "status", "rollback", "rollback --updated", "install p --updated"] {
      ran = run_command("{command} --game game")
      expect ran.exit_code == 1 and ran.stdout == ""
      expect ran.stderr.contains("the backup of a is missing")
    }

    write_file(each("game/a", "game/{backup_of_a}"), "own a")
    expect status().stdout == "no pack is installed\n"
    expect game_contents() == ["a=own a", "b=own b"] and not has_own_folder()
  })
}

test "a deletion after a kill is refused only where it can't be told from a lost backup"
    with scenarios {
  // The file that's deleted hasn't left yet, or is back and isn't the last one that is.
  (point, as_killed, deleted) =
    each((taking_a_out, "b=mod c=mod", "c"), (putting_b_in, "a=v1 b=v1", "a"))
  with_abc(() => {
    _ = install("p")
    expect scene.kill_after("rollback", point) and game_contents().join(" ") == as_killed
    remove_file("game/{deleted}")
    expect roll_back_updated().stdout == "gone {deleted}\nno pack is installed\n"
    expect game_contents() == abc.filter(name => name != deleted).map(name => "{name}=v1")
  })
}

test "where a deletion can't be told from a lost backup, the refusal's way on works"
    with scenarios {
  with_abc(() => {
    _ = install("p")
    expect scene.kill_after("rollback", putting_a_in) and game_contents() == ["a=v1"]
    remove_file("game/a")
    expect roll_back_updated() == refusal(
      "an unfinished switch can't be undone: either a has been deleted, or the file that was to go "
        + "there is missing from {backup_of_a}. Put each file back at that place in "
        + "the store, and try again. Or run `modpack status` with --anyway, to go on without them"
    )

    expect run_command("status --game game --anyway").exit_code == 0
    expect roll_back().stderr.contains("Or use --updated")
    expect roll_back_updated().stdout == "gone a\nno pack is installed\n"
    expect game_contents() == ["b=v1", "c=v1"]
  })
}

test "a download that's lost after a kill stops nothing, if it clearly hadn't gone in"
    with scenarios {
  with_abc(() => {
    expect scene.kill_after("install p", putting_a_in) and game_contents() == ["a=mod"]
    remove_file("game/{download_of_c}")
    expect status().exit_code == 0 and game_contents() == ["a=v1", "b=v1", "c=v1"]
  })
}

test "a file with the same bytes stands in for a backup that's lost or damaged after a kill"
    with scenarios {
  with_abc(() => {
    write_file("p/m/files/a", "v1")
    expect scene.kill_after("install p", putting_a_in) and game_contents() == ["a=v1"]
    backup = "game/{backup_of_a}"
    if each(true, false) { remove_file(backup) } else { write_file(backup, "noise") }
    expect status().exit_code == 0 and game_contents() == ["a=v1", "b=v1", "c=v1"]
  })
}

test "records that are lost after a kill are refused, and the way on works" with scenarios {
  with_abc(() => {
    expect scene.kill_after("install p", putting_a_in) and game_contents() == ["a=mod"]
    for name in each(["journal.json"], ["state.json"], ["state.json", "store"]) {
      main_host().run_function(() => io.Folder.open_to_edit("game/.modpack").remove_tree(name))
    }

    ran = status()
    expect ran.exit_code == 1 and ran.stderr.contains("move .modpack out of the game")
    main_host().run_function(() => io.rename("game/.modpack", "saved"))
    for name in abc { write_file("game/{name}", "v1") }
    expect install("p").exit_code == 0
  })
}

test "an update after a kill survives a second failure during the recovery" with scenarios {
  with_abc(() => {
    _ = install("p")
    expect scene.kill_after("rollback", putting_b_in) and game_contents() == ["a=v1", "b=v1"]
    for name in ["a", "c"] { write_file("game/{name}", "v2") }
    main_host().run_function(() => io.sync_tree("game"))  // Or a power cut could take that back.
    _ = simulate(() => status())
    expect roll_back_updated().exit_code == 0 and game_contents() == ["a=v2", "b=v1", "c=v2"]
  })
}

test "an earlier version's journal is undone past an update too" with scenarios {
  with_abc(() => {
    _ = install("p")
    if not scene.kill_after("rollback", each(0..whole_switch)) { return }
    saved = read_file("game/.modpack/journal.json") else panic("the switch is unfinished")
    (older, some(_)) = saved.cut_text(`,"contents":`) else panic("this version saves that")
    write_file("game/.modpack/journal.json", older + "}")
    write_file("game/a", "v2")
    expect status().exit_code == 0 and game_contents() == ["a=v2", "b=mod", "c=mod"]
    expect roll_back_updated().exit_code == 0 and game_contents() == ["a=v2", "b=v1", "c=v1"]
  })
}

test "what was odd before a kill isn't taken for an update" with scenarios {
  with_abc(() => {
    _ = install("p")
    write_file("game/A", "my twin")
    write_file("game/b", "my edit")
    write_file("game/{backup_of_c}", "damaged")
    before = (game_contents(), status().stdout)
    if not scene.kill_after("rollback", each(0..whole_switch)) { return }
    report = status().stdout
    expect (game_contents(), report) == before and scene.kept_files().is_empty()
    expect roll_back().exit_code == 4
    expect game_contents() == ["A=my twin", "a=v1", "b=v1", "c=damaged"]
  })
}

test "a killed switch isn't undone through a link" with scenarios {
  with_two_packs(() => {
    // Two moves out, two new folders and six syncs come first, and the sky is the second file in.
    putting_sky_in = 12
    expect scene.kill_after("install a", putting_sky_in) and read_file("game/Data/Sky") == "a sky"
    move_behind_link("Data")
    ran = status()
    expect ran.exit_code == 1 and ran.stderr.contains("Data/Sky is behind Data")
    main_host().run_function(() => {
      io.remove("game/Data")
      io.rename("elsewhere", "game/Data")
    })

    expect status().exit_code == 0 and game_contents() == plain
  })
}

test "whatever changes after a kill is a change to the previous setup, or is named in a refusal" (
  killed: Killed,
  point: KillPoint,
  changes: Upsets,
  way_on: WayOn,
) with scenarios {
  with_machine(() => upsets.play(killed, point, changes, way_on))
}

test "an update of every file is safe, wherever a switch was killed" with scenarios {
  (killed, point) = (each(Killed.all), each(0..=upsets.longest_switch))
  changes: List<Upset> = each(Victim.all.map(victim => Upset.write(victim)), [Upset.recase_folders])
  with_machine(() => upsets.play(killed, point, changes))
}

test "a refusal names all that has to be put back, even two files for one path" with scenarios {
  point = each(0..=upsets.longest_switch)
  changes: List<Upset> = [:delete(:a), :delete(:b), :lose(u8(each(0..4)))]
  with_machine(() => upsets.play(:back_to_plain, point, changes, :put_back))
}

test "no one file's loss goes unnoticed, wherever a switch was killed" with scenarios {
  set_time_limit(120s)
  (killed, point) =
    (each(Killed.first_install, Killed.back_to_pack), each(0..=upsets.longest_switch))
  change = if each(true, false) {
    Upset.delete(each(Victim.all))
  } else {
    Upset.lose(u8(each(0..8)))
  }

  with_machine(() => upsets.play(killed, point, [change]))
}

// Under a and then b, the player has changed a file of each, and an update has rewritten another.
fn with_updated_game(test_it: fn()) {
  with_two_packs(() => {
    write_pack("b", ["m"])
    _ = install("a")
    write_file("game/Data/Sky", "my sky")
    _ = install("b")
    write_file("game/Config.ini", "new config")
    write_file("game/maps/isle", "my isle")
    write_pack("c", ["m"])
    write_patch("c/m", "config.ini", "new config", "c config")
    test_it()
  })
}

test "whatever fails, --updated does all of its work or none, down to what rollbacks would do"
    with scenarios {
  command = each("rollback", "install c")
  with_updated_game(() => {
    before = game_contents()
    ran = simulate(() => run_command("{command} --game game --updated --mine maps/isle"))
    expect ran.exit_code != 1 or ran.stdout == ""

    recovery = status()
    expect recovery.exit_code == 0
    power_loss()
    kept = Set.of(scene.kept_files().map(((_, text)) => text))
    if recovery.stdout.starts_with("b: ") {
      expect ran.exit_code != 0 and kept.is_empty()
      expect roll_all_the_way_back()
        == [before, with_a.map(line => line.replace("a sky", "my sky")), plain]
    } else {
      updated: List<Text> = ["Config.ini=new config", "Data/", "Data/Sky=own sky"]
      with_c = updated.map(line => line.replace("new", "c"))
      expect kept == Set.of(["own config", "my sky", "my isle"])
      expect roll_all_the_way_back()
        == if command == "rollback" { [updated] } else { [with_c, updated] }
    }
  })
}

test "--updated survives a second failure during its recovery" with scenarios {
  command = each("rollback", "install c")
  with_updated_game(() => {
    check_all_or_nothing("{command} --game game --updated", reads: ["status --game game"])
  })
}

test "--updated and another command at once act as if one ran after the other" with scenarios {
  commands = ["install c --game game --updated", "rollback --game game --updated"]
  (first, second) = (each(commands), each(commands[1], "rollback --game game"))
  with_updated_game(() => {
    check_concurrent(first, second, reads: ["status --game game"], busy: ["another run"])
  })
}

test "two commands at once act as if one ran after the other" with scenarios {
  commands = ["install b --game game", "rollback --game game", "status --game game"]
  (first, second) = (each(commands), each(commands))
  with_two_packs(() => {
    _ = install("a")
    check_concurrent(first, second, reads: ["status --game game"], busy: ["another run"])
  })
}

test "make-patch prints a patch that applies" with scenarios {
  with_machine([("a", "x\ny\n"), ("b", "x\nz\n")], () => {
    expect patch.decode(run_command("make-patch a b").stdout).apply("x\ny\n") == "x\nz\n".bytes
    expect run_command("make-patch a c") == refusal("\"c\": no such file or folder")
    expect run_command("make-patch a").exit_code == 2
  })
}
