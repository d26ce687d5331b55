// Stored files that are damaged or missing.
import tasks
import server/scenarios { CommandResult, read_file, remove_file, start_command, write_file }
import /src/digest
import /src/main { with_machine }
import /src/patch
import /src/scene {
  game_contents, has_own_folder, install, install_during, refusal, roll_back, status,
  stored_starting_with, write_delays, write_pack, write_patch,
}
import ./fixtures { Fate, config_backup, sky_backup, with_a, with_two_packs }

test "a backup that has been cut short doesn't go back without a warning" with scenarios {
  with_two_packs(() => {
    _ = install("a")
    write_file("game/{sky_backup}", "own")
    expect roll_back() == CommandResult {
      exit_code: 4,
      stdout: "no pack is installed\n",
      stderr: "modpack: the backup of Data/Sky has been changed or damaged, so check that file\n",
    }

    expect game_contents() == ["Config.ini=own config", "Data/", "Data/Sky=own"]
  })
}

test "an install exits with 4 just if it puts a damaged backup back in the game" with scenarios {
  with_two_packs(() => {
    _ = install("a")
    write_file("game/{sky_backup}", "own")
    write_pack("c", ["m"])
    write_file("c/m/files/data/sky", "c sky")
    expect install("c") == status()

    ran = install("b")
    expect ran == CommandResult {
      exit_code: 4,
      stdout: status().stdout,
      stderr: "modpack: the backup of Data/Sky has been changed or damaged, so check that file\n",
    }

    expect read_file("game/Data/Sky") == "own" and read_file("game/Config.ini") == "b config"
  })
}

test "a damaged backup that a patch needs stops the install, and no mod is blamed" with scenarios {
  with_machine([("game/Sky.txt", "v1")], () => {
    write_pack("Fixes", [each("fix?", "fix"), "top"])
    write_patch("Fixes/fix", "Sky.txt", "v1", "v1+fix")
    write_file("Fixes/fix/files/New.txt", "new")
    write_file("Fixes/top/files/Sky.txt", "top")
    report = CommandResult {
      stdout: "Fixes: 2 of 2 mods, 2 files\nNew.txt  fix\nSky.txt  top (wins over fix)\n",
    }

    expect install("Fixes") == report
    write_file("game/{sky_backup}", "")
    expect install("Fixes") == refusal("the backup of Sky.txt is damaged, and a patch needs it")
    expect status() == report and game_contents() == ["New.txt=new", "Sky.txt=top"]

    write_file("game/Sky.txt", "v1")
    expect install("Fixes --updated").stdout == "updated Sky.txt\n{report.stdout}"
  })
}

test "a file that's damaged in the store during the downloads isn't blamed on a mod"
    with scenarios {
  with_two_packs(() => {
    _ = install("a")
    write_file("p/base/files/map", "base map")
    write_file("p/gate/files/map", "gate map")
    write_file("p/gate/files/config.ini", "gate config")
    write_delays("p/gate", 0, 45_000, breaks: true)
    write_patch("p/m", "map", "base map", "tweaked map")
    write_patch("p/m", "config.ini", "own config", "tweaked config")
    ran = install_during(["base", "gate?", "m?"], () => {
      for path in stored_starting_with(each("own config", "base map", "\{")) {
        write_file(path, "")
      }
    })

    expect ran.exit_code == 1 and ran.stderr.contains(" is damaged, and a patch needs it")
    expect game_contents() == with_a
  })
}

test "a rollback names every missing backup" with scenarios {
  with_two_packs(() => {
    _ = install("a")
    for path in stored_starting_with("own") { remove_file(path) }
    expect roll_back() == refusal(
      "the installer's records are damaged: "
        + "{sky_backup} is missing, and should hold Data/Sky; "
        + "{config_backup} is missing, and should hold Config.ini. Put each back. Or use "
        + "--updated, which needs no earlier pack's file, nor the backup of a file that has changed"
    )
    expect game_contents() == with_a
  })
}

test "whichever switch returns a file of the game's, it's intact or the player is told"
    with scenarios {
  with_two_packs(() => {
    (first, second) = each(("a", "b"), ("b", "a"))
    _ = install(first)
    damaged = each(stored_starting_with("own"))
    was = read_file(damaged) else panic("it was just listed")
    write_file(damaged, each("", was.upper_ascii(), was + "!", was))

    // A pack that patches the damaged file is refused, and the rollbacks then return it.
    var told = if each(true, false) { install(second).stderr } else { "" }
    while has_own_folder() {
      ran = roll_back()
      expect ran.exit_code == if ran.stderr.contains("the backup of ") { 4 } else { 0 }
      told += ran.stderr
    }

    for (path, own) in [("Config.ini", "own config"), ("Data/Sky", "own sky")] {
      expect told.count("the backup of {path} has been changed or damaged")
        == if read_file("game/{path}") == own { 0 } else { 1 }
    }
  })
}

test "a rollback exits with 0 just if every backup, the game's or a pack's, is as it was"
    with scenarios {
  with_two_packs(() => {
    has_earlier_pack = each(false, true)
    if has_earlier_pack {
      _ = install("a")
      write_file("game/Data/Sky", "a sky, as I edited it")
    }

    earlier = game_contents()
    _ = install(if has_earlier_pack { "b" } else { "a" })
    installed = game_contents()
    var missing = List<Text>()
    for path in stored_starting_with(if has_earlier_pack { "a" } else { "own" }) {
      match each(Fate.all) {
        :intact => {}
        :damaged => write_file(path, "noise")
        :missing => {
          remove_file(path)
          missing.push(path.trim_prefix("game/"))
        }
      }
    }

    ran = roll_back()
    if missing.is_empty() {
      wrong = game_contents().filter(line => not earlier.has(line))
      expect ran.exit_code == if game_contents() == earlier { 0 } else { 4 }
      expect ran.stdout == status().stdout and ran.stderr.lines().size == wrong.size
      expect wrong.all(line => ran.stderr.contains("the backup of {line.cut('=').0} "))
    } else {
      expect ran.exit_code == 1 and game_contents() == installed
      expect missing.all(path => ran.stderr.contains("{path} is missing"))
    }
  })
}

test "neither lost output nor Ctrl-C hides that a damaged backup went back" with scenarios {
  with_two_packs(() => {
    _ = install("a")
    write_file("game/{sky_backup}", "noise")
    process = start_command("{each("rollback", "install b")} --game game", has_piped_output: true)
    if each(true, false) {
      process.close_output()
    } else {
      _ = tasks.sleep(5ms * each(0..20))
      process.signal(:int)
    }

    exit_code = process.wait_for_exit(1m)
    expect exit_code == if game_contents() == with_a { 130 } else { 4 }
  })
}

test "one rollback names a damaged backup and keeps the player's edit" with scenarios {
  with_machine([("game/Sky.txt", "v1")], () => {
    write_pack("Dusk", ["torn?", "lost?", "glow"])
    torn = patch.Patch { ..patch.between("v1", "v1+torn!"), after: digest.of("v1+torn") }
    write_file("Dusk/torn/patches/Sky.txt.patch", torn.encode())
    write_patch("Dusk/lost", "Moon.txt", "new", "full")
    write_file("Dusk/glow/files/Sky.txt", "glow")
    write_file("Dusk/glow/files/Stars.txt", "stars")
    report = """
      Dusk: 1 of 3 mods, 2 files
      left out torn: its patch to Sky.txt is damaged
      left out lost: it patches Moon.txt, but there's no such file
      Sky.txt    glow
      Stars.txt  glow
      """

    expect install("Dusk") == CommandResult { stdout: "{report}\n" }
    write_file("game/Stars.txt", "my stars")
    expect status() == CommandResult { stdout: "{report} [changed or deleted since]\n" }

    write_file("game/{sky_backup}", "v")
    expect roll_back() == CommandResult {
      exit_code: 4,
      stdout: "no pack is installed\n",
      stderr: """
        modpack: the backup of Sky.txt has been changed or damaged, so check that file
        modpack: Stars.txt had been changed, so it's kept as game/.modpack/kept/1-Stars.txt

        """,
    }

    expect game_contents() == ["Sky.txt=v"] and scene.kept_files() == [("1-Stars.txt", "my stars")]
  })
}
