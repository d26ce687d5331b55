// What runs at the same time, and what waits.
import server/scenarios { run_command, write_file }
import /src/scene {
  game_contents, has_own_folder, install, refusal, write_delays, write_pack, write_patch,
}
import ./fixtures { plain, with_plain_game }

test "a patch waits for the mods that could change its file, and for no others" with scenarios {
  with_plain_game(() => {
    write_pack("p", ["huge", "flaky?", "tweak", "later"])
    write_file("p/huge/files/music", "music")
    write_delays("p/huge", 10_000, 60_000)
    write_file("p/flaky/files/data/sky", "flaky sky")
    write_delays("p/flaky", 0, 30_000, breaks: true)
    write_patch("p/tweak", "config.ini", "own config", "tweaked config")
    write_patch("p/tweak", "data/sky", "own sky", "tweaked sky")
    write_file("p/later/files/config.ini", "later config")
    write_delays("p/later", 50_000, 0)

    start = Clock.monotonic()
    expect run_command("install p --game game -v").stderr.lines() == [
      "tweak: fetched",
      "tweak: patched config.ini",
      "flaky: left out, since the download broke off",
      "tweak: patched data/sky",
      "later: fetched",
      "huge: fetched",
    ]
    expect 70s <= Clock.monotonic() - start < 75s
  })
}

test "no more fetches run at once than --jobs allows" with scenarios {
  with_plain_game(() => {
    write_pack("p", ["a", "b", "c", "d"])
    for mod in ["a", "b", "c", "d"] {
      write_file("p/{mod}/files/{mod}", mod)
      write_delays("p/{mod}", 0, 100_000)
    }

    (jobs, time) = each((1, 400s), (2, 200s), (1_000_000_000, 100s))
    start = Clock.monotonic()
    expect run_command("install p --game game --jobs {jobs}").exit_code == 0
    expect time <= Clock.monotonic() - start < time + 5s
  })
}

test "a required mod's failure stops the other downloads, and changes nothing" with scenarios {
  with_plain_game(() => {
    write_pack("p", ["tweak", "huge"])
    write_patch("p/tweak", "nothing", "a", "b")
    write_file("p/huge/files/music", "music")
    write_delays("p/huge", 0, 60_000)

    start = Clock.monotonic()
    expect install("p")
      == refusal("the required mod tweak failed: it patches nothing, but there's no such file")
    expect Clock.monotonic() - start < 5s
    expect game_contents() == plain and not has_own_folder()
  })
}
