// Going back through setups, past whatever the player or an update has changed.
import server/scenarios { CommandResult, main_host, read_file, remove_file, write_file }
import /src/digest
import /src/main { with_machine }
import /src/player { Spot, Step, Steps }
import /src/scene {
  game_contents, has_own_folder, install, refusal, roll_back, roll_back_updated, status, write_pack,
  write_patch,
}
import ./fixtures { Update, plain, with_a, with_b, with_plain_game, with_two_packs }

test "a second pack takes the place of the first, and rollbacks go back through both"
    with scenarios {
  with_two_packs(() => {
    ignores_case = each(false, true)
    main_host().edit_disk(disk => disk.ignores_case = ignores_case)
    first = install("a")
    expect game_contents() == with_a
    expect install("b").exit_code == 0 and game_contents() == with_b
    expect roll_back() == first and game_contents() == with_a
    expect roll_back().exit_code == 0 and game_contents() == plain and not has_own_folder()
    expect roll_back() == refusal("no pack is installed, so there's nothing to roll back")
  })
}

test "a pack that fails leaves the previous one in place" with scenarios {
  with_two_packs(() => {
    first = install("a")
    write_pack("b", ["m", "gone"])
    expect install("b").exit_code == 1
    expect game_contents() == with_a and status() == first
  })
}

test "a rollback restores every file, and destroys nothing of the player's" with scenarios {
  with_two_packs(() => {
    _ = install("a")
    write_file("game/Config.ini", "my config")
    write_file("game/Maps/save", "my save")
    remove_file("game/Data/Sky")
    expect status().stdout.lines()[1..] == [
      "Config.ini     (game), patched by m [changed or deleted since]",
      "Data/Sky       m [changed or deleted since]",
      "Maps/Isle/hut  m",
    ]

    expect roll_back().stderr
      == "modpack: Config.ini had been changed, so it's kept as game/.modpack/kept/1-Config.ini\n"
    expect game_contents() == plain + ["Maps/", "Maps/save=my save"]
    expect read_file("game/.modpack/kept/1-Config.ini") == "my config"
  })
}

test "an edited file is kept even if its name is as long as a name can be" with scenarios {
  with_plain_game(() => {
    name = "n".repeat(255)
    write_pack("p", ["m"])
    write_file("p/m/files/{name}", "new")
    _ = install("p")
    write_file("game/{name}", "mine")
    expect roll_back().exit_code == 0 and game_contents() == plain
    expect read_file("game/.modpack/kept/1-{name[..200]}") == "mine"
  })
}

test "the previous pack comes back just as the player left it" with scenarios {
  with_two_packs(() => {
    _ = install("a")
    write_file("game/Config.ini", "my config")
    remove_file("game/Data/Sky")
    as_left = game_contents()
    expect install("b").exit_code == 0 and game_contents() == with_b
    expect roll_back().exit_code == 0 and game_contents() == as_left
    expect roll_back().exit_code == 0 and game_contents() == plain
  })
}

test "a rollback's report doesn't credit a mod with what the player changed or deleted"
    with scenarios {
  with_two_packs(() => {
    _ = install("a")
    write_file("game/Config.ini", "my config")
    remove_file("game/Data/Sky")
    _ = install("b")
    expect roll_back().stdout.lines()[1..] == [
      "Config.ini     (game), patched by m [changed or deleted since]",
      "Data/Sky       m [changed or deleted since]",
      "Maps/Isle/hut  m",
    ]
  })
}

test "installs, rollbacks and a player's changes in any order go as the model says" (steps: Steps)
    with scenarios {
  with_machine(() => player.play(steps))
}

fn each_change() -> Step {
  spot = each(Spot.all)
  each(Step.write(spot), Step.delete(spot))
}

test "any change under one pack, and any under the next, go as the model says" with scenarios {
  steps: List<Step> = [
    :install(Set.of([Spot.config, :sky, :beside_own, :deep])),
    each_change(),
    :install(Set.of([Spot.sky, :sea, :maps_file])),
    each_change(),
  ]

  with_machine(() => player.play(steps))
}

test "any changes after a pack of patches has been replaced go as the model says" with scenarios {
  steps: List<Step> = [
    :install(Set.of([Spot.sky])),
    :install_patches(Set.of([Spot.config, :sky, :sea, :beside_own])),
    :install(Set.of([Spot.sea])),
    each_change(),
    each(Step.write(:config), Step.roll_back, Step.install(Set.of([Spot.config, :sky]))),
  ]

  with_machine(() => player.play(steps))
}

test "any change under two packs is carried across an update as the model says" with scenarios {
  mine: Spot? = each(none, some(Spot.sky))
  steps: List<Step> = [
    :install(Set.of([Spot.config, :sea])),
    :write(:config),
    :install(Set.of([Spot.sky, :beside_own, :maps_file])),
    each(Step.write(:sky), Step.delete(:data_file), Step.delete(:maps_file)),
    each_change(),
    each(Step.roll_back_updated(mine), Step.install_updated(Set.of([Spot.sky, :deep]), mine)),
  ]

  with_machine(() => player.play(steps))
}

test "a file that the player puts in place of a folder, or the reverse, is safe" with scenarios {
  (installed, gone, added) = each(
    (Spot.sky, Spot.data_file, Spot.data_file),
    (Spot.deep, Spot.maps_file, Spot.maps_file),
    (Spot.maps_file, Spot.maps_file, Spot.deep),
  )

  // In the end, the player has an empty folder of their own where a pack once added one.
  steps: List<Step> = [
    :install(Set.of([installed])),
    :delete(gone),
    :write(added),
    each(Step.roll_back, Step.install_again, Step.install(Set.of([Spot.config]))),
    :delete(gone),
    :write(:shallow),
    :delete(:shallow),
  ]

  with_machine(() => player.play(steps))
}

test "a rollback doesn't cover an update with an earlier pack's patch of the old version"
    with scenarios {
  files: [(Str, [u8])] = [("game/Sky.txt", "v1"), ("game/Trees.txt", "oak")]
  with_machine(files, () => {
    write_pack("Winter", ["snow"])
    write_patch("Winter/snow", "Sky.txt", "v1", "v1+snow")
    write_pack("Spring", ["bloom"])
    write_file("Spring/bloom/files/Trees.txt", "cherry")
    winter = CommandResult {
      stdout: "Winter: 1 of 1 mod, 1 file\nSky.txt  (game), patched by snow\n",
    }

    spring = CommandResult { stdout: "Spring: 1 of 1 mod, 1 file\nTrees.txt  bloom\n" }
    expect install("Winter") == winter and install("Spring") == spring

    write_file("game/Sky.txt", "v2")
    expect roll_back() == refusal(
      "Winter has patched copies of files that have since changed or gone: Sky.txt. "
        + "The way on is `rollback --updated`, or a new install"
    )
    expect status() == spring and game_contents() == ["Sky.txt=v2", "Trees.txt=cherry"]

    if each(true, false) {
      write_file("game/Sky.txt", "v1")
      expect roll_back() == winter
    } else {
      expect roll_back_updated().exit_code == 0
      expect game_contents() == ["Sky.txt=v2", "Trees.txt=oak"]
    }
  })
}

test "an old patch's result that takes the place of the installed pack's file gets a warning"
    with scenarios {
  with_two_packs(() => {
    for pack in ["whole", "empty"] { write_pack(pack, ["m?"]) }
    write_file("whole/m/files/config.ini", "whole config")
    for pack in ["a", "whole", "empty"] { _ = install(pack) }
    update = each(Update.write_the_same, Update.write, Update.delete)
    update.make("Config.ini")
    expect roll_back() == status()

    ran = roll_back()
    expect ran.exit_code == 0 and game_contents() == with_a
    expect ran.stderr.contains("Config.ini was made from an older version")
      == (update is not :write_the_same)
  })
}

test "a setup that an earlier version recorded still comes back" with scenarios {
  with_two_packs(() => {
    write_pack("empty", [])
    for pack in ["a", "empty"] { _ = install(pack) }
    saved = read_file("game/.modpack/state.json") else panic("a pack is installed")
    older = saved.replace(`,"made_from":"` + digest.of("own config") + `"`, "")
    expect older != saved
    write_file("game/.modpack/state.json", older)
    expect roll_back() == status() and game_contents() == with_a
  })
}
