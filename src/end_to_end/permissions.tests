// Folders that can't be read, and the permissions of installed files.
import file_details
import server/scenarios {
  CommandResult, main_host, read_file, remove_file, run_command, write_file,
}
import /src/scene {
  game_contents, install, refusal, roll_back, set_mode, status, write_delays, write_pack,
  write_patch,
}
import ./fixtures { plain, with_plain_game, with_two_packs }

test "an unreadable lost+found stops no command" with scenarios {
  with_two_packs(() => {
    scene.make_folder("game/lost+found")
    set_mode("lost+found", 0)
    ran = install("a")
    expect ran.exit_code == 0 and status() == ran
    expect roll_back() == CommandResult { stdout: "no pack is installed\n" }
  })
}

test "an unreadable .modpack/kept stops no command that has nothing to keep" with scenarios {
  with_two_packs(() => {
    scene.make_folder("game/.modpack/kept")
    set_mode(".modpack/kept", 0)
    ran = install("a")
    expect ran.exit_code == 0 and status() == ran
    expect roll_back() == CommandResult { stdout: "no pack is installed\n" }
  })
}

// The paths that each command needs, and the file that it leaves, where the last pack has data/sky
// and the one before it had music/theme.
table Need  | command: Str   | paths: List<Text>            | leaves: Str {
  to_report | "status"       | ["data/sky"]                 | "data/sky=last"
  to_undo   | "rollback"     | ["data/sky", "music/theme"]  | "music/theme=first"
  to_switch | "install next" | ["data/sky", "docs/en/help"] | "docs/en/help=next"
}

test "an unreadable folder stops just the commands that need a path inside it" with scenarios {
  need = each(Need.all)
  folder = each("Data", "DATA", "Data/Deep", "music", "Music", "Docs", "DOCS/EN", "Doc")
  with_plain_game(() => {
    write_file("game/Docs/en/help", "own help")
    for pack in ["first", "last", "next"] { write_pack(pack, ["m?"]) }
    write_file("first/m/files/music/theme", "first")
    write_file("last/m/files/data/sky", "last")
    if need is :to_switch and each(true, false) {
      write_patch("next/m", "docs/en/help", "own help", "next")
    } else {
      write_file("next/m/files/docs/en/help", "next")
    }

    _ = install("first")
    write_file("game/{folder}/save", "mine")
    _ = install("last")
    before = (game_contents(), status())

    // The names in a folder can be hidden, or what they name, or both.
    set_mode(folder, each(0o300, 0o600, 0))
    ran = run_command("{need.command} --game game")
    set_mode(folder, 0o700)

    if need.paths.any(path => path.starts_with("{folder.lower_ascii()}/")) {
      expect ran.exit_code == 1 and ran.stderr.starts_with("modpack: \"game/{folder}")
      expect ran.stderr.ends_with("access is denied\n") and (game_contents(), status()) == before
    } else {
      expect ran == status() and read_file("game/{folder}/save") == "mine"
      expect game_contents().any(line => line.lower_ascii() == need.leaves)
    }
  })
}

test "a path in an unreadable folder stops the install, whichever download ends first"
    with scenarios {
  with_plain_game(() => {
    write_pack("p", ["a", "b", "bad?"])
    for mod in ["a", "b"] { write_file("p/{mod}/files/{mod}", mod) }
    write_patch("p/bad", "b", "other", "patched")
    write_patch("p/bad", "data/sky", "own sky", "patched")
    write_delays(each("p/a", "p/b"), 10_000, 10_000)
    set_mode("Data", 0)
    expect install("p") == refusal("\"game/Data\": access is denied")
  })
}

test "a pack's folder that was unreadable for a while is still removed in the end" with scenarios {
  with_two_packs(() => {
    _ = install("a")
    write_file("game/Maps/save", "mine")
    for pack in ["c", "d"] {
      write_pack(pack, [])
      expect install(pack).exit_code == 0
      set_mode("Maps", 0)
    }

    set_mode("Maps", 0o700)
    remove_file("game/Maps/save")
    for _ in 0..3 { expect roll_back().exit_code == 0 }
    expect game_contents() == plain
  })
}

test "a file has the permissions of the one that it covers" with scenarios {
  with_two_packs(() => {
    main_host().run_function(() => file_details.chmod("game/Config.ini", 0o500))
    for command in ["install a", "install b", "rollback", "rollback"] {
      expect run_command("{command} --game game").exit_code == 0
      mode = main_host().run_function(() => file_details.metadata("game/Config.ini", false)?.mode)
      expect mode is some(bits) and (bits & 0o777) == 0o500
    }
  })
}
