// Which mod supplies each file, and what the report says, in any order of downloads.
import server/scenarios { CommandResult, remove_file, run_command, write_file }
import /src/model { Change, ModSketch, Sketch, Touch, World }
import /src/scene {
  game_contents, has_own_folder, install, refusal, roll_back, set_mode, status, write_delays,
  write_pack, write_patch,
}
import ./fixtures { plain, sky_backup, with_plain_game }

test "a pack is installed, and the report says who supplied each file" with scenarios {
  with_plain_game(() => {
    write_pack("p", ["base", "hd", "night?", "tweak"])
    write_file("p/base/files/data/sky", "base sky")
    write_file("p/base/files/Maps/isle", "isle")
    write_file("p/hd/files/DATA/SKY", "hd sky")
    write_file("p/hd/files/MAPS/bay", "bay")
    write_file("p/night/files/data/sky", "night sky")
    write_file("p/night/files/stars", "stars")
    write_patch("p/night", "config.ini", "old config", "night config")
    write_patch("p/tweak", "data/sky", "hd sky", "tweaked sky")
    write_patch("p/tweak", "CONFIG.INI", "own config", "tweaked config")

    expect install("p") == CommandResult {
      stdout: """
        p: 3 of 4 mods, 4 files
        left out night: its patch to config.ini was made for another version of the file
        Config.ini  (game), patched by tweak
        Data/Sky    hd, patched by tweak (wins over base)
        Maps/bay    hd
        Maps/isle   base

        """,
    }

    expect game_contents() == [
      "Config.ini=tweaked config",
      "Data/",
      "Data/Sky=tweaked sky",
      "Maps/",
      "Maps/bay=bay",
      "Maps/isle=isle",
    ]
  })
}

fn write_world(world: World, delays: [u8; 12]) {
  lines = world.mods.map(mod => {
    "{mod.name}{if mod.is_optional { "?" } else { "" }} needs {mod.needs.join(" ")}"
  })

  write_pack("p", lines.map(line => line[..]))
  for at, mod in world.mods {
    if mod.outage is :no_index { continue }
    source = "p/{mod.name}"
    write_delays(source, delays[2 * at], delays[2 * at + 1], mod.outage is :no_files)
    scene.make_folder("{source}/files")
    if mod.stray is some(path) { write_file("{source}/files/{path}", "stray") }
    for item in mod.items {
      if item.expects is some(before) {
        write_patch(source, item.path, before, item.leaves)
      } else {
        write_file("{source}/files/{item.path}", item.leaves)
      }
    }
  }
}

fn check_report(ran: CommandResult, world: World) {
  (printed, expected) = (ran.stdout.lines(), world.report())
  expect printed.size == expected.size
  for at, line in printed { expect expected[at].has(line) }
}

fn compare_with_model(sketch: [ModSketch], delays: [u8; 12], jobs: u8) {
  world = model.world_of(sketch)
  with_plain_game(() => {
    write_world(world, delays)
    ran = run_command("install p --game game --jobs {1 + jobs % 6}")
    if not world.succeeds {
      expect ran.exit_code == 1 and ran.stderr.starts_with("modpack: the required mod")
      expect game_contents() == plain and not has_own_folder()
      return
    }

    expect ran.exit_code == 0
    expect game_contents() == world.contents()
    check_report(ran, world)

    expect status().stdout == ran.stdout
    expect roll_back() == CommandResult { stdout: "no pack is installed\n" }
    expect game_contents() == plain and not has_own_folder()
  })
}

test "whatever the sources' speeds, the game and the report are as the model says" (
  sketch: Sketch,
  delays: [u8; 12],
  jobs: u8,
) with scenarios {
  compare_with_model(model.without_needs(sketch), delays, jobs)
}

test "with add-ons too, the game and the report are as the model says" (
  sketch: Sketch,
  delays: [u8; 12],
  jobs: u8,
) with scenarios {
  compare_with_model(sketch, delays, jobs)
}

// A generated pack seldom gets so many mods through on one path.
test "every pile of four mods on a path is credited as the model says" with scenarios {
  sketch = List.filled_by(4, at => ModSketch {
    is_optional: true,
    config: none,
    sky: Touch { change: each(Change.all), is_mixed_case: at % 2 == 0 },
    map: none,
    luck: 0,
  })

  // The last mod arrives first.
  compare_with_model(sketch, [0, 240, 0, 160, 0, 80, 0, 0, 0, 0, 0, 0], 5)
}

// Nor does it often have patches tried on the files of add-ons whose base is slow.
test "every pile of three mods above a slow base goes as the model says" with scenarios {
  base = ModSketch { is_optional: true, config: none, sky: none, map: none, luck: each(0, 5) }
  needs: List<u8> = [0b1, each(0, 0b1, 0b10), 0]
  pile = needs.map(bits => ModSketch {
    ..base,
    sky: Touch { change: each(Change.all), is_mixed_case: false },
    luck: 0,
    needs: bits,
  })

  compare_with_model([base] + pile, [0, 255, 0, 0, 0, 0, 0, 0, 0, 0, 0, 0], 5)
}

// What's wrong with the game's own Data/Sky, which is a backup in all but the last.
table Harm          | message: Text {
  damaged_backup    | "the backup of Data/Sky is damaged, and a patch needs it"
  missing_backup    | "the backup of Data/Sky is missing, and a patch needs it"
  unreadable_backup | "\"game/{sky_backup}\": access is denied"
  unreadable_file   | "\"game/Data/Sky\": access is denied"
}

fn compare_harmed_with_model(sketch: [ModSketch], delays: [u8; 12], harm: Harm) {
  world = model.world_of(sketch)
  with_plain_game(() => {
    write_world(world, delays)
    write_pack("cover", ["m"])
    write_file("cover/m/files/data/sky", "cover")
    if harm is not :unreadable_file { _ = install("cover") }
    before = (game_contents(), status())
    match harm {
      :damaged_backup => write_file("game/{sky_backup}", "")
      :missing_backup => remove_file("game/{sky_backup}")
      :unreadable_backup => set_mode(sky_backup, 0)
      :unreadable_file => set_mode("Data/Sky", 0)
    }

    ran = install("p")
    if harm is :unreadable_file { set_mode("Data/Sky", 0o600) }
    is_covered = world.files.has(:sky)
    if not world.succeeds {
      expect ran.exit_code == 1
    } else if world.needed.has(:sky) {
      expect ran == refusal(harm.message)
    } else {
      // No patch needs it, so all that matters is whether the switch has to move or open it.
      expect ran.exit_code == match harm {
        :damaged_backup => if is_covered { 0 } else { 4 }
        :missing_backup | :unreadable_backup => 1
        :unreadable_file => if is_covered { 1 } else { 0 }
      }
    }

    if ran.exit_code == 1 {
      expect ran.stdout == "" and (game_contents(), status()) == before
    } else {
      check_report(ran, world)
    }
  })
}

test "trouble with a file of the game's stops just the installs that the model says" (
  sketch: Sketch,
  delays: [u8; 12],
  harm: Harm,
) with scenarios {
  compare_harmed_with_model(sketch.map(mod => ModSketch { ..mod, is_optional: true }), delays, harm)
}

test "whichever mod is slow, trouble with a file stops just the installs that the model says"
    with scenarios {
  patch_for_game = Touch { change: :patch_for_game, is_mixed_case: false }
  first = ModSketch {
    is_optional: true,
    config: Touch { ..patch_for_game, change: :supply },
    sky: each(none, some(Touch { ..patch_for_game, change: :supply })),
    map: none,
    luck: each(0, 5),
  }

  // Its patch to the config is a fault of its own, if the first mod stays in.
  second = ModSketch {
    is_optional: each(true, false),
    config: each(none, some(patch_for_game)),
    sky: patch_for_game,
    map: none,
    luck: each(0, 5),
    needs: each(0, 1),
  }

  var delays: [u8; 12] = [0; 12]
  delays[each(1, 3)] = 255
  compare_harmed_with_model(
    [first, second],
    delays,
    each(Harm.damaged_backup, Harm.unreadable_file),
  )
}
