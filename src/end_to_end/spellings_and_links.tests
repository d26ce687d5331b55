// Games that spell a path in two ways, or have links.
import file_details
import server/scenarios { CommandResult, main_host, read_file, remove_file, write_file }
import /src/game_path
import /src/main { with_machine }
import /src/scene {
  game_contents, has_own_folder, install, move_behind_link, refusal, roll_back, status, write_pack,
  write_patch,
}
import ./fixtures { plain, with_plain_game, with_two_packs }

test "a file stays in its own folder when the game spells that folder in two ways" with scenarios {
  with_two_packs(() => {
    write_file("game/DATA/other", "other")
    before = game_contents()
    expect install("a").exit_code == 0 and read_file("game/Data/Sky") == "a sky"
    expect roll_back().exit_code == 0 and game_contents() == before
  })
}

test "a rollback removes the pack's folder, and not the player's that's spelled like it"
    with scenarios {
  with_two_packs(() => {
    _ = install("b")
    scene.make_folder("game/Maps")
    expect roll_back().exit_code == 0 and game_contents() == plain + ["Maps/"]
  })
}

test "a file that the game spells in two ways is neither patched nor replaced" with scenarios {
  with_two_packs(() => {
    write_file("game/CONFIG.INI", "own config")
    before = game_contents()
    write_pack("b", ["m?"])
    expect install("b").stdout.lines()[1]
      == "left out m: the game has both CONFIG.INI and Config.ini"
    write_pack("c", ["m"])
    write_file("c/m/files/config.ini", "c config")
    expect install("c") == refusal("the game has both CONFIG.INI and Config.ini")
    expect game_contents() == before
  })
}

test "a second spelling of an installed file is the player's, and doesn't block a rollback"
    with scenarios {
  with_machine([("game/A.INI", "plain")], () => {
    write_pack("Twins", ["tweak"])
    for name in ["a.ini", "new.INI"] { write_file("Twins/tweak/files/{name}", "tweak") }
    report = CommandResult {
      stdout: "Twins: 1 of 1 mod, 2 files\nA.INI    tweak\nnew.INI  tweak\n",
    }

    expect install("Twins") == report

    for name in ["a.ini", "new.ini"] { write_file("game/{name}", "mine") }
    expect status() == report
    expect install("Twins") == refusal("the game has both A.INI and a.ini")
    expect roll_back() == CommandResult { stdout: "no pack is installed\n" }
    expect game_contents() == ["A.INI=plain", "a.ini=mine", "new.ini=mine"] and not has_own_folder()
  })
}

test "a rollback is refused if neither of two spellings is the installed one" with scenarios {
  with_two_packs(() => {
    _ = install("b")
    remove_file("game/maps/isle")
    for name in ["ISLE", "Isle"] { write_file("game/maps/{name}", "b isle") }
    before = game_contents()
    expect status().stdout.lines().last() == "maps/isle   m [changed or deleted since]"
    expect roll_back() == refusal("the game has both maps/ISLE and maps/Isle")
    expect game_contents() == before
  })
}

// A file that the player saves, in some spelling, where a pack has data/sky and maps/isle. It may
// be in place of one of the pack's folders, or need a folder in place of one of its files.
table Beside     | path: Str {
  replaced_file  | "data/sky"
  added_file     | "maps/isle"
  own_folder     | "data"
  added_folder   | "maps"
  below_replaced | "data/sky/save"
  below_added    | "maps/isle/save"
}

type Spellings = List<(Beside, u32)> where it.size <= 6

// Saves a file, unless that very name is taken or a file is in its way. Returns the lines of
// `game_contents` that it needs.
fn save_beside(path: Str) -> List<Text> {
  (contents, folders) = (game_contents(), game_path.folders_above(path))
  in_the_way = folders.map(folder => "{folder}=") + ["{path}=", "{path}/"]
  if contents.any(line => in_the_way.any(start => line.starts_with(start))) { return [] }
  write_file("game/{path}", "mine")
  folders.map(folder => "{folder}/") + ["{path}=mine"]
}

fn roll_back_past_spellings(packs: [u32; 2], spellings: [(Beside, u32)]) {
  with_plain_game(() => {
    for number, capitals in packs {
      write_pack("p{number}", ["m"])
      for path in ["data/sky", "maps/isle"] {
        write_file("p{number}/m/files/{scene.recase(path, capitals)}", "p{number}")
      }

      expect install("p{number}").exit_code == 0
    }

    report = status()
    var mine = List<Text>()
    for (beside, capitals) in spellings { mine += save_beside(scene.recase(beside.path, capitals)) }
    expect status() == report

    ran = roll_back()
    expect ran == status() and not ran.stdout.contains("changed")
    contents = game_contents()
    expect mine.all(line => contents.has(line))
    expect contents.filter(line => line.contains("=p")).map(line => line.lower_ascii()).sorted()
      == ["data/sky=p0", "maps/isle=p0"]

    expect roll_back() == CommandResult { stdout: "no pack is installed\n" }
    expect Set.of(game_contents()) == Set.of(plain + mine) and not has_own_folder()
  })
}

test "rollbacks leave just the game's files and the player's, in whatever spellings" (
  packs: [u32; 2],
  spellings: Spellings,
) with scenarios {
  roll_back_past_spellings(packs, spellings)
}

test "the previous pack comes back though the player has taken its spelling" with scenarios {
  earlier = each(u32(0b1), u32(0b1_0000_0000))  // maps/islE or Maps/isle
  roll_back_past_spellings([earlier, 0], [(:added_file, earlier)])
}

test "nothing is moved through a link, and status still reports" with scenarios {
  with_two_packs(() => {
    _ = install("a")
    move_behind_link("Maps")
    expect status().stdout.lines().last() == "Maps/Isle/hut  m [changed or deleted since]"
    expect roll_back() == refusal("Maps/Isle/hut is behind Maps, which isn't a real folder")
    expect read_file("elsewhere/Isle/hut") == "a hut" and read_file("game/Data/Sky") == "a sky"
  })
}

test "a link in the game is neither replaced nor patched, and nor is a folder" with scenarios {
  with_plain_game(() => {
    main_host().run_function(() => file_details.make_symlink("Config.ini", "game/link"))
    before = game_contents()
    write_pack("p", ["m?"])
    write_file("p/m/files/link", "new")
    expect install("p").stdout.lines().get(1) == "left out m: link doesn't fit the game"

    path = each("link", "data")
    write_pack("q", ["m?"])
    write_patch("q/m", path, "own config", "new")
    expect install("q").stdout.lines().get(1) == "left out m: {path} doesn't fit the game"
    expect game_contents() == before
  })
}
