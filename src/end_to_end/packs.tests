// What a pack and its mods may hold, and whether they fit the game.
import file_details
import server/scenarios { CommandResult, main_host, read_file, run_command, write_file }
import /src/main { with_machine }
import /src/patch
import /src/scene {
  game_contents, has_own_folder, install, refusal, roll_back, write_delays, write_pack, write_patch,
}
import ./fixtures { plain, sky_backup, with_a, with_plain_game, with_two_packs, write_recased_pack }

test "the letter case of any name in a source makes no difference" (capitals: [u32; 6])
    with scenarios {
  with_plain_game(() => {
    write_recased_pack(capitals)
    expect install("p").stdout.lines().first_items(2)
      == ["p: 1 of 2 mods, 4 files", "left out broken: the download broke off"]
    expect game_contents().map(line => line.lower_ascii()).sorted() == [
      "config.ini=new config",
      "data/",
      "data/sky=new sky",
      "maps/",
      "maps/bay=bay",
      "maps/isle=isle",
    ]
  })
}

test "stray files in patches/ are ignored" with scenarios {
  with_machine([("game/Data/Sky.txt", "v1")], () => {
    write_pack("Strays", ["snow"])
    write_file("Strays/snow/patches/Data/Sky.txt.PATCH", patch.between("v1", "v1+snow").encode())
    for name in [".DS_Store", "README.txt", "Data/Sky.txt.patch.bak", "Data/.patch"] {
      write_file("Strays/snow/patches/{name}", "x")
    }

    expect install("Strays") == CommandResult {
      stdout: "Strays: 1 of 1 mod, 1 file\nData/Sky.txt  (game), patched by snow\n",
    }
  })
}

test "a pack that can't be laid over the game is refused" with scenarios {
  with_plain_game(() => {
    write_pack("p", ["a"])
    write_file("p/a/files/data", "a file")
    expect install("p") == refusal("the required mod a failed: data doesn't fit the game")
    write_pack("p", ["a", "a"])
    expect install("p") == refusal("pack.json: two mods are named a")
    expect install("q") == refusal("\"q\": no such file or folder")
    expect game_contents() == plain and not has_own_folder()
  })
}

test "an optional mod that doesn't fit is left out, and later patches see none of its files"
    with scenarios {
  files: [(Str, [u8])] = [("game/Docs/manual.txt", "manual"), ("game/a.txt", "plain")]
  with_machine(files, () => {
    write_pack("Misfit", ["base", "extra?", "polish"])
    write_file("Misfit/base/files/a.txt", "base")
    for path in ["a.txt", "docs"] { write_file("Misfit/extra/files/{path}", "extra") }
    write_patch("Misfit/polish", "a.txt", "base", "base, polished")
    expect install("Misfit") == CommandResult {
      stdout: """
        Misfit: 2 of 3 mods, 1 file
        left out extra: docs doesn't fit the game
        a.txt  base, patched by polish

        """,
    }
  })
}

test "a mod that needs a folder where the game has a file doesn't fit" with scenarios {
  with_machine([("game/Docs", "a file")], () => {
    write_pack("Reverse", ["guide?", "base"])
    write_file("Reverse/guide/files/docs/guide.txt", "guide")
    write_file("Reverse/base/files/a.txt", "base")
    expect install("Reverse") == CommandResult {
      stdout: """
        Reverse: 1 of 2 mods, 1 file
        left out guide: docs/guide.txt doesn't fit the game
        a.txt  base

        """,
    }
  })
}

// What the plain game has at Top/Docs, and whether a mod fits that has a file there, or below it.
table Occupant    | fits_at: Bool | fits_below: Bool {
  nothing         | true          | true
  file            | true          | false
  folder          | false         | true
  link            | false         | false
  file_and_folder | false         | false
  link_and_folder | false         | false
}

fn Occupant.make(self) {
  scene.make_folder("game/Top")
  if self is :file | :file_and_folder { write_file("game/Top/Docs", "own docs") }
  if self is :folder | :file_and_folder | :link_and_folder { scene.make_folder("game/Top/DOCS") }
  if self is :link | :link_and_folder {
    main_host().run_function(() => file_details.make_symlink("../Data", "game/Top/Docs"))
  }
}

test "whether a mod fits depends on the plain game, and not on the installed pack" with scenarios {
  occupant = each(Occupant.all)
  with_plain_game(() => {
    occupant.make()
    before = game_contents()
    for pack in ["p", "q"] {
      path = each("top/docs", "top/docs/en/help")
      write_pack(pack, ["m?"])
      for file in ["a", path] { write_file("{pack}/m/files/{file}", pack) }
      fits = if path == "top/docs" { occupant.fits_at } else { occupant.fits_below }
      expect install(pack).stdout.starts_with(
        if fits {
          "{pack}: 1 of 1 mod, 2 files\n"
        } else {
          "{pack}: 0 of 1 mod, 0 files\nleft out m: {path} doesn't fit the game\n"
        }
      )
    }

    for _ in 0..2 { expect roll_back().exit_code == 0 }
    expect game_contents() == before
  })
}

test "two mods that don't fit each other are both named, unless one of them fails" with scenarios {
  with_plain_game(() => {
    write_pack("Clash", each(["skin?", "minimap?"], ["minimap?", "skin?"]))
    write_file("Clash/skin/files/ui", "x")
    write_file("Clash/minimap/files/UI/m.txt", "y")
    slow = each("Clash/skin", "Clash/minimap")
    write_delays(slow, 1000, 1000)
    expect install("Clash")
      == refusal("skin has the file ui, where minimap needs a folder for UI/m.txt")
    expect game_contents() == plain and not has_own_folder()

    write_delays(slow, 1000, 1000, breaks: true)
    expect install("Clash").stdout.starts_with("Clash: 1 of 2 mods, 1 file\n")
  })
}

test "a pack can't replace, patch or add to the backups" with scenarios {
  with_two_packs(() => {
    _ = install("a")
    path = each(".modpack", ".MODPACK", ".modpac\u{212a}")
      + each("", sky_backup.trim_prefix(".modpack"), "/store/new")
    write_pack("evil", ["m"])
    if each(true, false) {
      write_file("evil/m/files/{path}", "evil")
    } else {
      write_patch("evil/m", path, "own sky", "evil")
    }

    expect install("evil")
      == refusal("the required mod m failed: {path} is reserved for the installer")
    expect read_file("game/{sky_backup}") == "own sky" and game_contents() == with_a
  })
}

test "a pack can't replace the backups of a game that's inside this one" with scenarios {
  with_plain_game(() => {
    write_pack("inner", ["m"])
    write_file("inner/m/files/sky", "inner sky")
    expect run_command("install inner --game game/Data").exit_code == 0

    write_pack("evil", ["m"])
    write_file("evil/m/files/data/{sky_backup}", "evil")
    expect install("evil")
      == refusal("the required mod m failed: data/{sky_backup} is reserved for the installer")
    expect run_command("rollback --game game/Data").exit_code == 0 and game_contents() == plain
  })
}

test "a name can't forge a line of the report" with scenarios {
  with_plain_game(() => {
    write_pack("p", ["a\nb?", "c"])
    write_file("p/c/files/d\ne", "")
    expect install("p").stdout.lines().size == 3
  })
}

test "a mod can't pass for the game" with scenarios {
  with_plain_game(() => {
    write_file("p/pack.json", `{"name": "Mask", "mods": [{"name": "(Game)", "source": "m"}]}`)
    write_file("p/m/files/config.ini", "m")
    expect install("p") == refusal("pack.json: a mod can't be named (game)")
    expect game_contents() == plain and not has_own_folder()
  })
}
