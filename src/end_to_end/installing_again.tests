// Installing the pack that's already there.
import io
import server/scenarios { main_host, read_file, write_file }
import /src/main { with_machine }
import /src/player { Spot, Step }
import /src/scene { game_contents, install, roll_back, write_delays, write_pack, write_patch }
import ./fixtures { plain, with_a, with_plain_game, with_two_packs, write_recased_pack }

test "installing the same again adds no rollback, unless it has something to repair"
    with scenarios {
  with_two_packs(() => {
    first = install("a")
    expect install("a") == first
    expect roll_back().exit_code == 0 and game_contents() == plain

    _ = install("a")
    write_file("game/Data/Sky", "my sky")
    expect install("a").stderr
      == "modpack: Data/Sky had been changed, and a rollback brings that back\n"
    expect game_contents() == with_a
    expect roll_back().exit_code == 0 and read_file("game/Data/Sky") == "my sky"
  })
}

test "installing the same again adds no rollback, though a folder would now be spelled otherwise"
    with scenarios {
  steps: List<Step> = [
    :install(Set.of([Spot.sea])),
    :delete(:data_file),
    :install(Set.of([Spot.sky])),
    :delete(:sea),
    :install_again,
  ]

  with_machine(() => player.play(steps))
}

test "installing the same again adds no rollback, though a capital changes its files' order"
    with scenarios {
  with_plain_game(() => {
    write_pack("p", ["m"])
    for name in ["a", "b"] { write_file("p/m/files/{name}", name) }
    first = install("p")
    main_host().run_function(() => io.rename("p/m/files/b", "p/m/files/B"))
    expect install("p") == first
    expect roll_back().exit_code == 0 and game_contents() == plain
  })
}

test "installing the same again adds no rollback, however its names are recased" (
  capitals: [u32; 6],
  new_capitals: [u32; 6],
) with scenarios {
  with_plain_game(() => {
    write_recased_pack(capitals)
    first = install("p")
    main_host().run_function(() => io.remove_tree("p"))
    write_recased_pack(new_capitals)
    expect install("p") == first
    expect roll_back().exit_code == 0 and game_contents() == plain
  })
}

// Which of a mod's faults is found first can depend on the order of downloads.
test "installing the same again adds no rollback, though a mod fails for another reason"
    with scenarios {
  with_plain_game(() => {
    write_pack("p", ["a", "b", "bad?"])
    for mod in ["a", "b"] {
      write_file("p/{mod}/files/{mod}", mod)
      write_patch("p/bad", mod, "other", "patched")
    }

    for (fast, slow) in [("a", "b"), ("b", "a")] {
      write_delays("p/{fast}", 0, 0)
      write_delays("p/{slow}", 0, 10_000)
      expect install("p").stdout.lines()[1]
        == "left out bad: its patch to {fast} was made for another version of the file"
    }

    expect roll_back().exit_code == 0 and game_contents() == plain
  })
}

test "a pack that has changed in any one way is installed again" with scenarios {
  with_plain_game(() => {
    write_pack("p", ["a", "b", "gone?"])
    write_file("p/a/files/x", "same")
    scene.make_folder("p/b/files")
    first = install("p")
    match each(0..6) {
      0 => write_file("p/a/files/x", "new")
      1 => write_file("p/a/files/y", "same")
      2 => write_file("p/b/files/x", "same")
      3 => main_host().run_function(() => io.rename("p/a/files/x", "p/a/files/y"))
      4 => write_pack("p", ["a", "gone?"])
      else => write_pack("p", ["a", "b"])
    }

    expect install("p").exit_code == 0 and roll_back() == first
  })
}
