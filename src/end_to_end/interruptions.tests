// Ctrl-C, kills, power cuts, failing disks and second runs, which all have to leave one whole
// setup.
import tasks
import server/scenarios {
  check_all_or_nothing, check_concurrent, power_loss, read_file, run_command, start_command, wait,
  write_file,
}
import /src/scene {
  game_contents, has_own_folder, install, roll_all_the_way_back, status, write_delays, write_pack,
  write_patch,
}
import ./fixtures { plain, with_a, with_b, with_plain_game, with_two_packs }

test "Ctrl-C stops the downloads, and leaves no trace" with scenarios {
  with_two_packs(() => {
    write_delays("a/m", 0, 60_000)
    process = start_command("install a --game game")
    wait(10s)
    process.signal(:int)
    expect process.wait_for_exit(1s) == 130 and process.stderr() == "modpack: interrupted\n"
    expect game_contents() == plain and not has_own_folder()
  })
}

test "Ctrl-C at any moment leaves one whole setup, and the exit code says which" with scenarios {
  with_two_packs(() => {
    _ = install("a")
    process = start_command("install b --game game")
    _ = tasks.sleep(1ms * each(0..200))
    process.signal(:int)
    if process.wait_for_exit(1m) == 0 {
      expect game_contents() == with_b
    } else {
      expect process.exit_code() == 130 and game_contents() == with_a
    }
  })
}

// Each way of switching, with the command that leads up to it and the game before and after.
table Switch     | earlier: List<Text> | command: Str            | before: List<Text> | after: List<Text> {
  first_install  | []                  | "install a --game game" | plain              | with_a
  second_install | ["a"]               | "install b --game game" | with_a             | with_b
  back_to_pack   | ["a", "b"]          | "rollback --game game"  | with_b             | with_a
  back_to_plain  | ["a"]               | "rollback --game game"  | with_a             | plain
}

test "after a kill, a power cut or a failing disk, the game has one whole setup" with scenarios {
  switch = each(Switch.all)
  with_two_packs(() => {
    write_pack("b", ["m"])
    for pack in switch.earlier { expect install(pack).exit_code == 0 }
    ran = simulate(() => run_command(switch.command))

    expect status().exit_code == 0
    contents = game_contents()
    expect contents == switch.after or (contents == switch.before and ran.exit_code != 0)
    power_loss()
    expect game_contents() == contents

    // No backup has been lost or mixed up on the way.
    _ = roll_all_the_way_back()
    expect game_contents() == plain and not has_own_folder()
  })
}

test "whatever fails, a chain of add-ons is installed with its base or not at all" with scenarios {
  breaks = each(false, true)
  with_plain_game(() => {
    write_pack("p", ["base?", "a? needs base", "b? needs a", "fallback?"])
    write_file("p/base/files/data/sky", "base sky")
    write_delays("p/base", 0, 10_000, breaks)
    write_patch("p/a", "config.ini", "own config", "a")
    write_patch("p/b", "config.ini", "a", "b")
    write_patch("p/fallback", "config.ini", "own config", "fallback")
    _ = simulate(() => install("p"))

    // A fault in reading a source can leave out any of the mods.
    expect status().exit_code == 0
    configs: List<Text?> = if read_file("game/Data/Sky") == "base sky" {
      ["own config", "fallback", "a", "b"]
    } else {
      ["own config", "fallback"]
    }

    expect configs.has(read_file("game/Config.ini"))
    _ = roll_all_the_way_back()
    expect game_contents() == plain and not has_own_folder()
  })
}

test "a switch survives a second failure during its recovery" with scenarios {
  switch = each(Switch.all)
  with_two_packs(() => {
    write_pack("b", ["m"])
    for pack in switch.earlier { expect install(pack).exit_code == 0 }
    check_all_or_nothing(switch.command, reads: ["status --game game"])
  })
}

// Under a and then b, the player has changed a file of each, and an update has rewritten another.
fn with_updated_game(test_it: fn()) {
  with_two_packs(() => {
    write_pack("b", ["m"])
    _ = install("a")
    write_file("game/Data/Sky", "my sky")
    _ = install("b")
    write_file("game/Config.ini", "new config")
    write_file("game/maps/isle", "my isle")
    write_pack("c", ["m"])
    write_patch("c/m", "config.ini", "new config", "c config")
    test_it()
  })
}

test "whatever fails, --updated does all of its work or none, down to what rollbacks would do"
    with scenarios {
  command = each("rollback", "install c")
  with_updated_game(() => {
    before = game_contents()
    ran = simulate(() => run_command("{command} --game game --updated --mine maps/isle"))
    expect ran.exit_code != 1 or ran.stdout == ""

    recovery = status()
    expect recovery.exit_code == 0
    power_loss()
    kept = Set.of(scene.kept_files().map(((_, text)) => text))
    if recovery.stdout.starts_with("b: ") {
      expect ran.exit_code != 0 and kept.is_empty()
      expect roll_all_the_way_back()
        == [before, with_a.map(line => line.replace("a sky", "my sky")), plain]
    } else {
      updated: List<Text> = ["Config.ini=new config", "Data/", "Data/Sky=own sky"]
      with_c = updated.map(line => line.replace("new", "c"))
      expect kept == Set.of(["own config", "my sky", "my isle"])
      expect roll_all_the_way_back()
        == if command == "rollback" { [updated] } else { [with_c, updated] }
    }
  })
}

test "--updated survives a second failure during its recovery" with scenarios {
  command = each("rollback", "install c")
  with_updated_game(() => {
    check_all_or_nothing("{command} --game game --updated", reads: ["status --game game"])
  })
}

test "--updated and another command at once act as if one ran after the other" with scenarios {
  commands = ["install c --game game --updated", "rollback --game game --updated"]
  (first, second) = (each(commands), each(commands[1], "rollback --game game"))
  with_updated_game(() => {
    check_concurrent(first, second, reads: ["status --game game"], busy: ["another run"])
  })
}

test "two commands at once act as if one ran after the other" with scenarios {
  commands = ["install b --game game", "rollback --game game", "status --game game"]
  (first, second) = (each(commands), each(commands))
  with_two_packs(() => {
    _ = install("a")
    check_concurrent(first, second, reads: ["status --game game"], busy: ["another run"])
  })
}
