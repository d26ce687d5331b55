// The options --updated and --mine.
import file_details
import io
import server/scenarios { CommandResult, main_host, remove_file, run_command, write_file }
import /src/main { with_machine }
import /src/scene {
  game_contents, has_own_folder, install, install_during, mode_of, move_behind_link, refusal,
  roll_back, roll_back_updated, set_mode, status, stored_starting_with, write_delays, write_pack,
  write_patch,
}
import ./fixtures { Fate, Update, plain, with_a, with_b, with_plain_game, with_two_packs }

// Returns a line for each kept file, and checks that the command named each one.
fn kept_by(ran: CommandResult) -> List<Text> {
  kept = scene.kept_files()
  expect ran.stderr.lines().size == kept.size
  for (name, _) in kept { expect ran.stderr.contains(" game/.modpack/kept/{name}\n") }
  kept.map(((name, text)) => "{name}={text}")
}

test "a rollback after an update leaves the updated game, and keeps the old backups"
    with scenarios {
  with_two_packs(() => {
    _ = install("a")
    write_file("game/Config.ini", "new config")
    remove_file("game/Data/Sky")
    write_file("game/Maps/Isle/hut", "new hut")
    updated = game_contents()
    expect roll_back_updated() == CommandResult {
      stdout: "updated Config.ini\ngone Data/Sky\nupdated Maps/Isle/hut\nno pack is installed\n",
      stderr: """
        modpack: the old backup of Data/Sky is kept as game/.modpack/kept/1-Sky
        modpack: the old backup of Config.ini is kept as game/.modpack/kept/1-Config.ini

        """,
    }

    expect game_contents() == updated
    expect scene.kept_files() == [("1-Config.ini", "own config"), ("1-Sky", "own sky")]
    expect status() == CommandResult { stdout: "no pack is installed\n" }
    expect roll_back_updated() == roll_back()
  })
}

// What an update makes of the pack's Data/Sky, and what the game then has there.
table Rewrite | line: Str          | leaves: List<Text>                     | keeps_backup: Bool {
  new_bytes   | "updated Data/Sky" | ["Data/", "Data/Sky=new"]              | true
  old_bytes   | "updated Data/Sky" | ["Data/", "Data/Sky=own sky"]          | false
  respelled   | "updated Data/Sky" | ["DATA/", "DATA/sky=new"]              | true
  to_folder   | "updated Data/Sky" | ["Data/", "Data/Sky/", "Data/Sky/a=a"] | true
  to_link     | "updated Data/Sky" | ["Data/", "Data/Sky/"]                 | true
  deleted     | "gone Data/Sky"    | ["Data/"]                              | true
  no_folder   | "gone Data/Sky"    | []                                     | true
  under_file  | "gone Data/Sky"    | ["Data=new"]                           | true
}

fn Rewrite.make(self) {
  main_host().run_function(() => io.remove_tree("game/Data"))
  match self {
    :new_bytes => write_file("game/Data/Sky", "new")
    :old_bytes => write_file("game/Data/Sky", "own sky")
    :respelled => write_file("game/DATA/sky", "new")
    :to_folder => write_file("game/Data/Sky/a", "a")
    :to_link => {
      scene.make_folder("game/Data")
      main_host().run_function(() => file_details.make_symlink("../Config.ini", "game/Data/Sky"))
    }
    :deleted => scene.make_folder("game/Data")
    :no_folder => {}
    :under_file => write_file("game/Data", "new")
  }
}

test "whatever an update leaves at a path becomes the game's own" with scenarios {
  rewrite = each(Rewrite.all)
  with_two_packs(() => {
    _ = install("a")
    rewrite.make()
    ran = roll_back_updated()
    expect ran.exit_code == 0 and ran.stdout == "{rewrite.line}\nno pack is installed\n"
    expect game_contents() == ["Config.ini=own config"] + rewrite.leaves
    expect kept_by(ran) == if rewrite.keeps_backup { ["1-Sky=own sky"] } else { [] }
    expect has_own_folder() == rewrite.keeps_backup
  })
}

test "a rollback after an update drops every setup, and keeps what the player changed in them"
    with scenarios {
  with_two_packs(() => {
    _ = install("a")
    write_file("game/Data/Sky", "my sky")
    _ = install("b")
    ran = roll_back_updated()
    expect ran.exit_code == 0 and ran.stdout == "no pack is installed\n"
    expect game_contents() == plain and kept_by(ran) == ["1-Sky=my sky"]
    expect roll_back().exit_code == 1
  })
}

test "after an update, only the backups that are still needed have to be sound" with scenarios {
  with_two_packs(() => {
    for pack in ["b", "a"] { _ = install(pack) }
    write_file("game/Data/Sky", "new sky")
    text = each("own sky", "b isle", "own config")
    [path] = stored_starting_with(text) else panic("one stored file has that text")
    fate = each(Fate.damaged, Fate.missing)
    if fate is :damaged { write_file(path, "noise") } else { remove_file(path) }

    before = (game_contents(), status())
    ran = roll_back_updated()
    if text != "own config" {
      expect ran.exit_code == 0
      expect game_contents() == ["Config.ini=own config", "Data/", "Data/Sky=new sky"]
      expect kept_by(ran).any(line => line.ends_with("=noise")) == (fate is :damaged)
    } else if fate is :damaged {
      expect ran.exit_code == 4 and ran.stdout == "updated Data/Sky\nno pack is installed\n"
    } else {
      expect ran.exit_code == 1 and ran.stdout == "" and (game_contents(), status()) == before
    }
  })
}

test "a dropped file that can't be read is kept" with scenarios {
  with_two_packs(() => {
    for pack in ["b", "a"] { _ = install(pack) }
    write_file("game/Data/Sky", "new sky")
    for path in stored_starting_with("own sky") + stored_starting_with("b isle") {
      set_mode(path.trim_prefix("game/"), 0)
    }

    ran = roll_back_updated()
    for name in ["1-Sky", "1-isle"] { set_mode(".modpack/kept/{name}", 0o600) }
    expect ran.exit_code == 0 and kept_by(ran) == ["1-Sky=own sky", "1-isle=b isle"]
  })
}

test "an update is judged by the installed spelling, and not at all through a link" with scenarios {
  with_two_packs(() => {
    _ = install("a")
    for path in ["CONFIG.INI", "Data/SKY", "Data/Sky"] { write_file("game/{path}", "new") }
    move_behind_link("Maps")
    expect roll_back_updated() == refusal("Maps/Isle/hut is behind Maps, which isn't a real folder")
    main_host().run_function(() => io.remove("game/Maps"))
    expect roll_back_updated().stdout
      == "updated Data/Sky\ngone Maps/Isle/hut\nno pack is installed\n"
    expect game_contents()
      == ["CONFIG.INI=new", "Config.ini=own config", "Data/", "Data/SKY=new", "Data/Sky=new"]
  })
}

test "an update's lines are in the report's order, and no name can forge one" with scenarios {
  with_plain_game(() => {
    write_pack("p", ["m", "n"])
    for path in ["m/files/c\nd", "m/files/B", "n/files/a"] { write_file("p/{path}", "") }
    _ = install("p")
    for path in ["a", "B", "c\nd"] { remove_file("game/{path}") }
    expect roll_back_updated().stdout == "gone a\ngone B\ngone c\u{fffd}d\nno pack is installed\n"
  })
}

test "a file that the player names is kept, and the plain game stays as it was there"
    with scenarios {
  with_two_packs(() => {
    _ = install("a")
    write_file("game/Config.ini", "my config")
    write_file("game/Maps/Isle/hut", "my hut")
    is_deleted = each(true, false)
    if is_deleted { remove_file("game/Data/Sky") }

    ran = roll_back_updated(
      "--mine CONFIG.INI --mine data/sky --mine maps/ISLE/hut --mine data/SKY"
    )
    expect ran.exit_code == 0 and ran.stdout == "no pack is installed\n"
    expect game_contents() == plain and kept_by(ran) == ["1-Config.ini=my config", "1-hut=my hut"]
  })
}

test "--mine is refused without --updated, or for a path that isn't the pack's" with scenarios {
  with_two_packs(() => {
    expect roll_back_updated("--mine Config.ini")
      == refusal("--mine names no file of an installed pack: Config.ini")

    for pack in ["a", "b"] { _ = install(pack) }
    write_file("game/Config.ini", "new config")
    before = (game_contents(), status())
    expect roll_back_updated("--mine Data/Sky --mine config.ini --mine maps")
      == refusal("--mine names no file of an installed pack: Data/Sky, maps")

    expect install("a --updated --mine Data/Sky")
      == refusal("--mine names no file of an installed pack: Data/Sky")

    ran = run_command("{each("rollback", "install a")} --game game --mine Config.ini")
    expect ran.exit_code == 2 and ran.stdout == "" and ran.stderr.contains("--mine needs --updated")
    expect (game_contents(), status()) == before
    expect roll_back().exit_code == 0 and game_contents() == with_a
  })
}

test "an install after an update covers what fits, and a rollback then gives the updated game"
    with scenarios {
  rewrite = each(Rewrite.all)
  with_two_packs(() => {
    _ = install("a")
    rewrite.make()
    write_pack("c", ["m?"])
    write_file("c/m/files/data/sky", "c sky")
    ran = install("c --updated")
    expect ran.exit_code == 0 and ran.stdout == "{rewrite.line}\n{status().stdout}"
    expect kept_by(ran) == if rewrite.keeps_backup { ["1-Sky=own sky"] } else { [] }

    fits = rewrite is not :to_folder | :to_link | :under_file
    expect ran.stdout.contains("left out m: data/sky doesn't fit the game") == not fits
    expect game_contents().filter(line => line.ends_with("=c sky")) == match rewrite {
      :new_bytes | :old_bytes => ["Data/Sky=c sky"]
      :respelled => ["DATA/sky=c sky"]
      :deleted => ["Data/sky=c sky"]
      :no_folder => ["data/sky=c sky"]
      :to_folder | :to_link | :under_file => []
    }

    expect roll_back() == CommandResult { stdout: "no pack is installed\n" }
    expect game_contents() == ["Config.ini=own config"] + rewrite.leaves
  })
}

test "an install after an update drops the earlier setups, though nothing has changed"
    with scenarios {
  with_two_packs(() => {
    _ = install("a")
    write_file("game/Data/Sky", "my sky")
    report = install("b").stdout
    ran = install("b --updated")
    expect ran.exit_code == 0 and ran.stdout == report and game_contents() == with_b
    expect kept_by(ran) == ["1-Sky=my sky"]
    expect roll_back().stdout == "no pack is installed\n" and game_contents() == plain
  })
}

test "with no pack installed, --updated makes no difference" with scenarios {
  with_two_packs(() => {
    expect roll_back_updated() == roll_back()
    ran = install("a --updated")
    expect ran == status() and game_contents() == with_a
    expect roll_back().exit_code == 0 and game_contents() == plain and not has_own_folder()
  })
}

test "an updated file and its folder keep their permissions, though the pack added them"
    with scenarios {
  with_two_packs(() => {
    _ = install("b")
    write_file("game/maps/isle", "new isle")
    set_mode("maps/isle", 0o500)
    set_mode("maps", 0o700)
    for command in ["install b --updated", "rollback"] {
      expect run_command("{command} --game game").exit_code == 0
      expect mode_of("maps/isle") == 0o500 and mode_of("maps") == 0o700
    }

    expect game_contents() == plain + ["maps/", "maps/isle=new isle"]
  })
}

test "two spellings of an installed file refuse an install after an update" with scenarios {
  with_two_packs(() => {
    _ = install("a")
    write_file("game/Data/SKY", "new sky")
    expect install("b --updated {each("", "--mine data/sky")}")
      == refusal("the game has both Data/SKY and Data/Sky")
  })
}

test "an install after an update is refused just if an installed file changes during the downloads"
    with scenarios {
  (earlier, during) = (each(Update.write_the_same, Update.write, Update.delete), each(Update.all))
  with_two_packs(() => {
    for pack in ["b", "a"] { _ = install(pack) }
    earlier.make("Data/Sky")
    if earlier is :write { write_file("game/Data/Sky", "new sky") }
    var before = game_contents(), updated = List<Text>()
    ran = install_during([], "--updated {each("", "--mine data/sky")}", () => {
      during.make("Data/Sky")
      updated = game_contents()
    })

    if updated == before {
      expect ran.exit_code == 0
    } else {
      expect ran == refusal("Data/Sky changed in the game during the downloads")
      expect game_contents() == updated and scene.kept_files().is_empty()
      expect roll_back().stdout.starts_with("b: ")
    }
  })
}

test "every installed file that changes is named, even if that fails a required mod's patch"
    with scenarios {
  with_two_packs(() => {
    _ = install("a")
    write_file("game/Config.ini", "new config")
    write_patch("p/m", "config.ini", "new config", "tweaked config")
    write_delays("p/m", 0, each(0, 45_000))
    expect install_during([each("m", "m?")], "--updated", () => {
      for path in ["Config.ini", "Data/Sky"] { write_file("game/{path}", "newer") }
    }) == refusal("Config.ini, Data/Sky changed in the game during the downloads")
  })
}

test "a pack is carried across two updates, and no old version comes back" with scenarios {
  files: [(Str, [u8])] = [
    ("game/Data/Sky.txt", "sky 1"),
    ("game/Settings.ini", "v1"),
    ("game/keys.cfg", "k1"),
  ]
  with_machine(files, () => {
    write_pack("Winter", ["snow", "tweak?", "wasd"])
    write_file("Winter/snow/files/data/sky.txt", "snow")
    write_file("Winter/snow/files/Maps/Glacier.txt", "ice")
    write_patch("Winter/tweak", "settings.ini", "v1", "v1+t")
    write_patch("Winter/wasd", "keys.cfg", "k1", "k1+w")
    expect install("Winter") == CommandResult {
      stdout: """
        Winter: 3 of 3 mods, 4 files
        Data/Sky.txt      snow
        keys.cfg          (game), patched by wasd
        Maps/Glacier.txt  snow
        Settings.ini      (game), patched by tweak

        """,
    }

    write_file("game/Data/Sky.txt", "sky 2")
    write_file("game/Settings.ini", "v2")
    write_file("game/keys.cfg", "my keys")
    write_pack("Strict", ["oldtweak"])
    write_patch("Strict/oldtweak", "settings.ini", "v1", "v1+t")
    expect install("Strict --updated") == refusal(
      "the required mod oldtweak failed: "
        + "its patch to settings.ini was made for another version of the file"
    )

    carried = install("Winter --updated --mine KEYS.CFG --mine maps/glacier.txt")
    expect carried.exit_code == 0 and carried.stdout == """
      updated Data/Sky.txt
      updated Settings.ini
      Winter: 2 of 3 mods, 3 files
      left out tweak: its patch to settings.ini was made for another version of the file
      Data/Sky.txt      snow
      keys.cfg          (game), patched by wasd
      Maps/Glacier.txt  snow

      """
    expect kept_by(carried) == ["1-Settings.ini=v1", "1-Sky.txt=sky 1", "1-keys.cfg=my keys"]

    write_pack("Spring", ["thaw"])
    write_patch("Spring/thaw", "Data/Sky.txt", "sky 2", "sky 2+thaw")
    write_patch("Spring/thaw", "Settings.ini", "v2", "v2+thaw")
    write_file("Spring/thaw/files/Extra.txt", "thaw")
    expect install("Spring") == CommandResult {
      stdout: """
        Spring: 1 of 1 mod, 3 files
        Data/Sky.txt  (game), patched by thaw
        Extra.txt     thaw
        Settings.ini  (game), patched by thaw

        """,
    }

    write_file("game/Data/Sky.txt", "sky 3")
    write_file("game/Extra.txt", "extra 3")
    expect roll_back_updated("--mine nowhere.txt")
      == refusal("--mine names no file of an installed pack: nowhere.txt")
    stray = run_command("rollback --game game --mine Extra.txt")
    expect stray.exit_code == 2 and stray.stdout == ""
    expect roll_back_updated() == CommandResult {
      stdout: "updated Data/Sky.txt\nupdated Extra.txt\nno pack is installed\n",
      stderr: "modpack: the old backup of Data/Sky.txt is kept as game/.modpack/kept/2-Sky.txt\n",
    }

    write_pack("Summer", ["sun"])
    for (path, own) in [
      ("Data/Sky.txt", "sky 3"),
      ("Extra.txt", "extra 3"),
      ("keys.cfg", "k1"),
      ("Settings.ini", "v2"),
    ] {
      write_patch("Summer/sun", path, own, "{own}+sun")
    }

    expect install("Summer") == CommandResult {
      stdout: """
        Summer: 1 of 1 mod, 4 files
        Data/Sky.txt  (game), patched by sun
        Extra.txt     (game), patched by sun
        keys.cfg      (game), patched by sun
        Settings.ini  (game), patched by sun

        """,
    }
  })
}
