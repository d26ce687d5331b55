// The records in .modpack, byte for byte as players' games already have them.
import server/scenarios { CommandResult, read_file, write_file }
import /src/digest
import /src/main { with_machine }
import /src/scene {
  game_contents, has_own_folder, install, roll_back, status, write_pack, write_patch,
}

const no_setups: Text =
  `{"run":0,"setups":[],"backups":[],"backup_digests":{},"made_folders":[],"discarded":[],`
    + `"superseded":[]}`

// The game has a and b, and a first install's one mod supplies a, b, n and z.
const first_journal: Text =
  `{"run":1,"outs":[{"path":"a","slot":"1-out-0"},{"path":"b","slot":"1-out-1"}],`
    + `"removed_folders":[],"made_folders":[],"ins":[{"path":"a","slot":"1-0-0",`
    + `"digest":"854b4d0178bbdf9dee77055c71916a20241f8a61a230ed9cd0a2bac0f5b137a7"},{"path":"b",`
    + `"slot":"1-0-1","digest":"b015aae8e487511468e23fcbe4615d764ed687cc221e0d222df7da67bc7027dd"},`
    + `{"path":"n","slot":"1-0-2",`
    + `"digest":"c9eb921058a53eea99d915e981d2b93b120ae3c79a22fd1f05ba79311f317ae2"},{"path":"z",`
    + `"slot":"1-0-3",`
    + `"digest":"6867be773e2f58216e6a07f7f0c98ad5217f3114cd96b2f4e5c4d40a73c5ae7f"}],"contents":{`
    + `"1-out-0":{"file":"6707396af9976692b8f3d2d47020a415b640adfefae5d11da6501b9885bec725"},`
    + `"1-out-1":{"file":"d2167a6e734ea407ad1f40ad05dfb07c6b0ff55f9492a8c3ea6897db1f825c05"}},`
    + `"twins":[]}`

// Winter patched Sky.txt when that held v1. It now holds v2, and Spring covers it.
const spring_over_winter: Text =
  `{"run":4,"setups":[{"pack":"Winter","mods":["snow"],"left_out":[],"files":[`
    + `{"path":"Sky.txt",`
    + `"digest":"c5b622793392c180252fb3637daa7c3366517dc681046da4ea6ff6a109de4b63",`
    + `"slot":"2-out-0","credit":{"patched_by":["snow"],"overridden":[]},`
    + `"made_from":"3bfc269594ef649228e9a74bab00f042efc91d5acc6fbee31a382e80d42388fe"}]},`
    + `{"pack":"Spring","mods":["rain"],"left_out":[],"files":[{"path":"Sky.txt",`
    + `"digest":"319b44c570a417ff3444896cd4aa77f052b6781773fc2f9aa1f1180ac745005c",`
    + `"credit":{"supplier":"rain","patched_by":[],"overridden":[]}}]}],"backups":[`
    + `{"path":"Sky.txt","slot":"4-out-1"}],"backup_digests":{`
    + `"2-out-0":"c5b622793392c180252fb3637daa7c3366517dc681046da4ea6ff6a109de4b63",`
    + `"4-out-1":"fb04dcb6970e4c3d1873de51fd5a50d7bb46b3383113602665c350ec40b5f990"},`
    + `"made_folders":[],"discarded":[{"path":"Sun.txt","slot":"4-out-0",`
    + `"digest":"27756f050e14a1cb1c1ee867f0eace9ea4d9fcb81b8bee089469f1ebd5fd7b17"}],`
    + `"superseded":[]}`

test "a switch saves its journal in this form" with scenarios {
  with_machine([("game/a", "own a"), ("game/b", "own b")], () => {
    write_pack("p", ["m"])
    for name in ["a", "b", "n", "z"] { write_file("p/m/files/{name}", "mod {name}") }
    expect scene.kill_after("install p", 0)
    expect read_file("game/.modpack/journal.json") == first_journal
    expect read_file("game/.modpack/state.json") == no_setups
  })
}

test "a saved journal whose backup is lost is refused, until --anyway undoes it" with scenarios {
  files: [(Str, [u8])] = [
    ("game/.modpack/journal.json", first_journal),
    ("game/.modpack/state.json", no_setups),
    ("game/.modpack/store/1-0-3", "mod z"),
    ("game/.modpack/store/1-out-1", "own b"),
    ("game/a", "mod a"),
    ("game/b", "mod b"),
    ("game/n", "mod n"),
  ]

  with_machine(files, () => {
    loss = "the backup of a is missing from .modpack/store/1-out-0"
    ran = status()
    expect ran.exit_code == 1 and ran.stdout == "" and ran.stderr.contains(loss)
    expect scene.run("status --anyway") == CommandResult {
      stdout: "no pack is installed\n",
      stderr: "modpack: {loss}\n"
        + "modpack: an unfinished switch was undone, and the previous setup is back\n",
    }

    expect game_contents() == ["b=own b"] and not has_own_folder()

    write_pack("Probe", ["one?", "two?", "three?"])
    write_patch("Probe/one", "a", "mod a", "x")
    write_patch("Probe/two", "b", "own b", "x")
    write_patch("Probe/three", "n", "mod n", "x")
    expect install("Probe") == CommandResult {
      stdout: """
        Probe: 1 of 3 mods, 1 file
        left out one: it patches a, but there's no such file
        left out three: it patches n, but there's no such file
        b  (game), patched by two

        """,
    }
  })
}

test "the state is saved in this form" with scenarios {
  with_machine([("game/Sky.txt", "v1")], () => {
    write_pack("Winter", ["snow"])
    write_patch("Winter/snow", "Sky.txt", "v1", "v1+snow")
    write_pack("Spring", ["rain"])
    write_file("Spring/rain/files/Sky.txt", "rain")
    write_pack("Summer", ["sun"])
    write_file("Summer/sun/files/Sun.txt", "sun")
    for pack in ["Winter", "Spring", "Summer"] { expect install(pack).exit_code == 0 }
    write_file("game/Sky.txt", "v2")
    expect roll_back().exit_code == 0
    expect read_file("game/.modpack/state.json") == spring_over_winter

    write_file("game/Sky.txt", "v3")
    expect install("Spring --updated").exit_code == 0
    superseded = `"superseded":[{"path":"Sky.txt","slot":"4-out-1","digest":"` + digest.of("v3")
    expect read_file("game/.modpack/state.json") is some(saved) and saved.contains(superseded)
  })
}

test "a saved state is rolled back, with a warning for its outdated patch" with scenarios {
  files: [(Str, [u8])] = [
    ("game/.modpack/state.json", spring_over_winter),
    ("game/.modpack/store/2-out-0", "v1+snow"),
    ("game/.modpack/store/4-out-1", "v2"),
    ("game/Sky.txt", "rain"),
  ]

  with_machine(files, () => {
    expect roll_back() == CommandResult {
      stdout: "Winter: 1 of 1 mod, 1 file\nSky.txt  (game), patched by snow\n",
      stderr: "modpack: Sky.txt was made from an older version of the game's file, "
        + "so install a pack afresh\n",
    }
  })
}
