// Files that are written, deleted, lost or damaged between a kill and the next command.
import io
import server/scenarios { main_host, read_file, remove_file, run_command, write_file }
import /src/main { with_machine }
import /src/scene {
  game_contents, has_own_folder, install, move_behind_link, refusal, roll_back, roll_back_updated,
  status, write_pack,
}
import /src/upsets { KillPoint, Killed, Victim, Upset, Upsets, WayOn }
import ./fixtures { plain, with_two_packs }

const abc: List<Text> = ["a", "b", "c"]

// The game's a, b and c hold v1, and the pack p covers them.
fn with_abc(test_it: fn()) {
  with_machine(() => {
    write_pack("p", ["m"])
    for name in abc {
      write_file("game/{name}", "v1")
      write_file("p/m/files/{name}", "mod")
    }

    test_it()
  })
}

// A switch of a, b and c changes the disk in this order: it syncs its journal (1), takes the three
// files out (2 to 4), syncs the store and the game (5 and 6), and puts the others in (7 to 9).
const taking_a_out = 2
const taking_b_out = 3
const putting_a_in = 7
const putting_b_in = 8

// Such a switch has been recorded within this many changes.
const whole_switch = 16

// The first install numbers its backups as they leave the game, and its one mod's downloads
// likewise.
const backup_of_a: Str = ".modpack/store/1-out-0"
const backup_of_c: Str = ".modpack/store/1-out-2"
const download_of_c: Str = ".modpack/store/1-0-2"

test "an update after a killed rollback leaves no old version" with scenarios {
  with_abc(() => {
    _ = install("p")
    expect scene.kill_after("rollback", taking_b_out) and game_contents() == ["c=mod"]
    for name in abc { write_file("game/{name}", "v2") }
    if each(false, true) { expect status().exit_code == 0 }
    ran = roll_back_updated()
    expect game_contents() == ["a=v2", "b=v2", "c=v2"]
    expect ran.exit_code == 0
    expect ran.stdout == "updated a\nupdated b\nupdated c\nno pack is installed\n"
  })
}

test "an update after a killed install leaves no old version" with scenarios {
  with_abc(() => {
    expect scene.kill_after("install p", taking_b_out) and game_contents() == ["c=v1"]
    for name in abc { write_file("game/{name}", "v2") }
    if each(false, true) { expect status().exit_code == 0 }
    expect install("p --updated").exit_code == 0 and roll_back().exit_code == 0
    expect game_contents() == ["a=v2", "b=v2", "c=v2"]
  })
}

test "a backup that's lost after a kill is named, and the mod's files don't pass for the game"
    with scenarios {
  with_machine([("game/a", "own a"), ("game/b", "own b")], () => {
    write_pack("p", ["m"])
    for name in ["a", "b", "n", "z"] { write_file("p/m/files/{name}", "mod") }
    putting_n_in = 8  // Only two files go out here, so the third is in by then.
    expect scene.kill_after("install p", putting_n_in)
      and game_contents() == ["a=mod", "b=mod", "n=mod"]
    remove_file("game/{backup_of_a}")
    for command in ["status", "status", "rollback", "rollback --updated", "install p --updated"] {
      ran = run_command("{command} --game game")
      expect ran.exit_code == 1 and ran.stdout == ""
      expect ran.stderr.contains("the backup of a is missing")
    }

    write_file(each("game/a", "game/{backup_of_a}"), "own a")
    expect status().stdout == "no pack is installed\n"
    expect game_contents() == ["a=own a", "b=own b"] and not has_own_folder()
  })
}

test "a deletion after a kill is refused only where it can't be told from a lost backup"
    with scenarios {
  // The file that's deleted hasn't left yet, or is back and isn't the last one that is.
  (point, as_killed, deleted) =
    each((taking_a_out, "b=mod c=mod", "c"), (putting_b_in, "a=v1 b=v1", "a"))
  with_abc(() => {
    _ = install("p")
    expect scene.kill_after("rollback", point) and game_contents().join(" ") == as_killed
    remove_file("game/{deleted}")
    expect roll_back_updated().stdout == "gone {deleted}\nno pack is installed\n"
    expect game_contents() == abc.filter(name => name != deleted).map(name => "{name}=v1")
  })
}

test "where a deletion can't be told from a lost backup, the refusal's way on works"
    with scenarios {
  with_abc(() => {
    _ = install("p")
    expect scene.kill_after("rollback", putting_a_in) and game_contents() == ["a=v1"]
    remove_file("game/a")
    expect roll_back_updated() == refusal(
      "an unfinished switch can't be undone: either a has been deleted, or the file that was to go "
        + "there is missing from {backup_of_a}. Put each file back at that place in "
        + "the store, and try again. Or run `modpack status` with --anyway, to go on without them"
    )

    expect run_command("status --game game --anyway").exit_code == 0
    expect roll_back().stderr.contains("Or use --updated")
    expect roll_back_updated().stdout == "gone a\nno pack is installed\n"
    expect game_contents() == ["b=v1", "c=v1"]
  })
}

test "a download that's lost after a kill stops nothing, if it clearly hadn't gone in"
    with scenarios {
  with_abc(() => {
    expect scene.kill_after("install p", putting_a_in) and game_contents() == ["a=mod"]
    remove_file("game/{download_of_c}")
    expect status().exit_code == 0 and game_contents() == ["a=v1", "b=v1", "c=v1"]
  })
}

test "a file with the same bytes stands in for a backup that's lost or damaged after a kill"
    with scenarios {
  with_abc(() => {
    write_file("p/m/files/a", "v1")
    expect scene.kill_after("install p", putting_a_in) and game_contents() == ["a=v1"]
    backup = "game/{backup_of_a}"
    if each(true, false) { remove_file(backup) } else { write_file(backup, "noise") }
    expect status().exit_code == 0 and game_contents() == ["a=v1", "b=v1", "c=v1"]
  })
}

test "records that are lost after a kill are refused, and the way on works" with scenarios {
  with_abc(() => {
    expect scene.kill_after("install p", putting_a_in) and game_contents() == ["a=mod"]
    for name in each(["journal.json"], ["state.json"], ["state.json", "store"]) {
      main_host().run_function(() => io.Folder.open_to_edit("game/.modpack").remove_tree(name))
    }

    ran = status()
    expect ran.exit_code == 1 and ran.stderr.contains("move .modpack out of the game")
    main_host().run_function(() => io.rename("game/.modpack", "saved"))
    for name in abc { write_file("game/{name}", "v1") }
    expect install("p").exit_code == 0
  })
}

test "an update after a kill survives a second failure during the recovery" with scenarios {
  with_abc(() => {
    _ = install("p")
    expect scene.kill_after("rollback", putting_b_in) and game_contents() == ["a=v1", "b=v1"]
    for name in ["a", "c"] { write_file("game/{name}", "v2") }
    main_host().run_function(() => io.sync_tree("game"))  // Or a power cut could take that back.
    _ = simulate(() => status())
    expect roll_back_updated().exit_code == 0 and game_contents() == ["a=v2", "b=v1", "c=v2"]
  })
}

test "an earlier version's journal is undone past an update too" with scenarios {
  with_abc(() => {
    _ = install("p")
    if not scene.kill_after("rollback", each(0..whole_switch)) { return }
    saved = read_file("game/.modpack/journal.json") else panic("the switch is unfinished")
    (older, some(_)) = saved.cut_text(`,"contents":`) else panic("this version saves that")
    write_file("game/.modpack/journal.json", older + "}")
    write_file("game/a", "v2")
    expect status().exit_code == 0 and game_contents() == ["a=v2", "b=mod", "c=mod"]
    expect roll_back_updated().exit_code == 0 and game_contents() == ["a=v2", "b=v1", "c=v1"]
  })
}

test "what was odd before a kill isn't taken for an update" with scenarios {
  with_abc(() => {
    _ = install("p")
    write_file("game/A", "my twin")
    write_file("game/b", "my edit")
    write_file("game/{backup_of_c}", "damaged")
    before = (game_contents(), status().stdout)
    if not scene.kill_after("rollback", each(0..whole_switch)) { return }
    report = status().stdout
    expect (game_contents(), report) == before and scene.kept_files().is_empty()
    expect roll_back().exit_code == 4
    expect game_contents() == ["A=my twin", "a=v1", "b=v1", "c=damaged"]
  })
}

test "a killed switch isn't undone through a link" with scenarios {
  with_two_packs(() => {
    // Two moves out, two new folders and six syncs come first, and the sky is the second file in.
    putting_sky_in = 12
    expect scene.kill_after("install a", putting_sky_in) and read_file("game/Data/Sky") == "a sky"
    move_behind_link("Data")
    ran = status()
    expect ran.exit_code == 1 and ran.stderr.contains("Data/Sky is behind Data")
    main_host().run_function(() => {
      io.remove("game/Data")
      io.rename("elsewhere", "game/Data")
    })

    expect status().exit_code == 0 and game_contents() == plain
  })
}

test "whatever changes after a kill is a change to the previous setup, or is named in a refusal" (
  killed: Killed,
  point: KillPoint,
  changes: Upsets,
  way_on: WayOn,
) with scenarios {
  with_machine(() => upsets.play(killed, point, changes, way_on))
}

test "an update of every file is safe, wherever a switch was killed" with scenarios {
  (killed, point) = (each(Killed.all), each(0..=upsets.longest_switch))
  changes: List<Upset> = each(Victim.all.map(victim => Upset.write(victim)), [Upset.recase_folders])
  with_machine(() => upsets.play(killed, point, changes))
}

test "a refusal names all that has to be put back, even two files for one path" with scenarios {
  point = each(0..=upsets.longest_switch)
  changes: List<Upset> = [:delete(:a), :delete(:b), :lose(u8(each(0..4)))]
  with_machine(() => upsets.play(:back_to_plain, point, changes, :put_back))
}

test "no one file's loss goes unnoticed, wherever a switch was killed" with scenarios {
  set_time_limit(120s)
  (killed, point) =
    (each(Killed.first_install, Killed.back_to_pack), each(0..=upsets.longest_switch))
  change = if each(true, false) {
    Upset.delete(each(Victim.all))
  } else {
    Upset.lose(u8(each(0..8)))
  }

  with_machine(() => upsets.play(killed, point, [change]))
}
