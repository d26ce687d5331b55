// Mods that need other mods.
import server/scenarios { CommandResult, read_file, run_command, write_file }
import /src/scene {
  game_contents, has_own_folder, install, refusal, set_mode, status, write_delays, write_pack,
  write_patch,
}
import ./fixtures { plain, with_plain_game, with_winter }

test "a pack is refused if a mod needs a later one, or misspells a name" with scenarios {
  with_plain_game(() => {
    for mod in ["snow", "sleds"] { write_file("p/{mod}/files/{mod}", mod) }
    write_pack("p", ["sleds? needs snow", "snow?"])
    expect install("p") == refusal("pack.json: sleds needs snow, which isn't an earlier mod")
    write_pack("p", ["snow?", "sleds? needs SNOW"])
    expect install("p") == refusal("pack.json: sleds needs SNOW, which isn't an earlier mod")
    expect game_contents() == plain and not has_own_folder()
  })
}

test "a needed mod counts though all of its files are replaced" with scenarios {
  with_winter(["snow?", "sleds? needs snow snow", "aurora"], () => {
    write_delays("Winter/snow", 0, 150)
    write_patch("Winter/sleds", "settings.ini", "v1", "v1+sleds")
    write_file("Winter/aurora/files/Data/Sky.txt", "aurora")
    expect install("Winter") == CommandResult {
      stdout: """
        Winter: 3 of 3 mods, 3 files
        Data/Sky.txt  aurora (wins over snow)
        Settings.ini  (game), patched by sleds
        Sled.txt      sleds

        """,
    }
  })
}

test "a chain of add-ons is left out with its base, however far they have got" with scenarios {
  with_winter(["carts", "snow?", "sleds? needs carts snow", "huskies? needs sleds"], () => {
    write_file("Winter/carts/files/Sled.txt", "cart")
    write_delays("Winter/snow", 0, 10_000, breaks: true)
    for add_on in ["sleds", "huskies"] {
      write_delays("Winter/{add_on}", each(0, 20_000), each(0, 20_000))
    }

    expect install("Winter") == CommandResult {
      stdout: """
        Winter: 1 of 4 mods, 1 file
        left out snow: the download broke off
        left out sleds: it needs snow, which was left out
        left out huskies: it needs sleds, which was left out
        Sled.txt  carts

        """,
    }

    expect game_contents() == ["Data/", "Data/Sky.txt=sky", "Settings.ini=v1", "Sled.txt=cart"]
  })
}

test "a base stays in when its add-on fails" with scenarios {
  with_winter(["snow?", "sleds? needs snow", "huskies? needs sleds sleds"], () => {
    write_patch("Winter/sleds", "Settings.ini", "v0", "v0+sleds")
    expect install("Winter") == CommandResult {
      stdout: """
        Winter: 1 of 3 mods, 1 file
        left out sleds: its patch to Settings.ini was made for another version of the file
        left out huskies: it needs sleds, which was left out
        Data/Sky.txt  snow

        """,
    }
  })
}

test "a required add-on stops the install as soon as its base is left out" with scenarios {
  with_winter(["snow?", "sleds needs snow"], () => {
    write_delays("Winter/snow", 0, 10_000, breaks: true)
    write_delays("Winter/sleds", each(0, 60_000), each(0, 60_000))
    start = Clock.monotonic()
    expect install("Winter")
      == refusal("the required mod sleds failed: it needs snow, which was left out")
    expect Clock.monotonic() - start < 15s and not has_own_folder()
    expect status() == CommandResult { stdout: "no pack is installed\n" }
  })
}

test "an add-on that's been left out isn't downloaded, but its paths still have to be readable"
    with scenarios {
  with_winter(["missing?", "snow? needs missing"], () => {
    write_delays("Winter/snow", 0, 60_000)
    start = Clock.monotonic()
    expect run_command("install Winter --game game --jobs 1").exit_code == 0
    expect Clock.monotonic() - start < 5s

    set_mode("Data", 0)
    expect run_command("install Winter --game game --jobs 1")
      == refusal("\"game/Data\": access is denied")
  })
}

test "no download or patch waits for a needed mod, and none is done again" with scenarios {
  with_winter(["snow?", "sleds? needs snow", "huskies? needs sleds", "tweak"], () => {
    write_delays("Winter/snow", 0, 60_000)
    for at, mod in ["sleds", "huskies", "tweak"] {
      write_patch("Winter/{mod}", "settings.ini", "v{at + 1}", "v{at + 2}")
      write_delays("Winter/{mod}", 0, 30_000 - 10_000 * at)
    }

    start = Clock.monotonic()
    expect run_command("install Winter --game game -v").stderr.lines() == [
      "tweak: fetched",
      "huskies: fetched",
      "sleds: fetched",
      "sleds: patched settings.ini",
      "huskies: patched settings.ini",
      "tweak: patched settings.ini",
      "snow: fetched",
    ]
    expect Clock.monotonic() - start < 65s and read_file("game/Settings.ini") == "v4"
  })
}

test "a later patch is judged by an add-on's file only if the add-on stays in" with scenarios {
  (breaks, made_for) = (each(false, true), each("v1", "sleds"))
  with_winter(["snow?", "sleds? needs snow", "tweak"], () => {
    write_delays("Winter/snow", 0, 10_000, breaks)
    write_file("Winter/sleds/files/settings.ini", "sleds")
    write_patch("Winter/tweak", "settings.ini", made_for, "tweaked")
    ran = install("Winter")
    if breaks == (made_for == "v1") {
      expect ran.exit_code == 0 and read_file("game/Settings.ini") == "tweaked"
    } else {
      expect ran == refusal(
        "the required mod tweak failed: "
          + "its patch to settings.ini was made for another version of the file"
      )
    }
  })
}

test "an unreadable file stops no install for an add-on that's left out, however slow its base"
    with scenarios {
  with_winter(["snow?", "sleds? needs snow", "huskies"], () => {
    write_patch("Winter/sleds", "Settings.ini", "v1", "v1+sleds")
    (base_ms, add_on_ms) = each((0, 400), (400, 0))
    write_delays("Winter/snow", 0, base_ms, breaks: true)
    write_delays("Winter/sleds", 0, add_on_ms)
    set_mode("Settings.ini", 0)
    expect install("Winter").exit_code == 0
  })
}
