import ./digest
import ./scene
import ./setup { Credit, File }
import ./tree { Node }

// A disk that tells letter cases apart. A file's text is its own, wherever it moves.
data Disk {
  files: Map<Text, Text> = Map(),
  folders: Set<Text> = Set(),
  store: Map<Slot, Text> = Map(),
}

fn Disk.tree(self) -> Tree {
  Tree.new(
    @folders.map(path => Node { path, kind: :folder })
      + @files.map((path, _) => Node { path, kind: :file })
  )
}

fn Disk.expect_room_for(self, path: Str) {
  expect not @files.has(path) and not @folders.has(path)
  expect game_path.folders_above(path).all(folder => @folders.has(folder))
}

// Takes each step, and checks that it's possible and destroys nothing.
fn Disk.follow(edit self, journal: Journal) {
  for move in journal.outs {
    expect not @store.has(move.slot)
    @store[move.slot] = @files.swap_remove(move.path) else panic("no file to move out")
  }

  for folder in journal.removed_folders.reversed() {
    expect not (@files.keys() + @folders.keys()).any(path => path.starts_with("{folder}/"))
    expect @folders.swap_remove(folder)
  }

  for folder in journal.made_folders {
    @expect_room_for(folder)
    @folders.add(folder)
  }

  for move in journal.ins {
    @expect_room_for(move.path)
    @files[move.path] = @store.swap_remove(move.slot) else panic("no file to move in")
  }
}

table Spot   | path: Str {
  own        | "data/OWN"
  beside_own | "DATA/new"
  in_empty   | "empty/new"
  top        | "Maps"
  deep       | "maps/a/b"
  deep_too   | "MAPS/A/c"
}

type Step = install(Set<Spot>) | roll_back

test "installs and rollbacks in any order lead back through each setup" (steps: List<Step>) {
  plain = Disk { files: Map.of_pairs([("Data/Own", "own")]), folders: Set.of(["Data", "Empty"]) }
  var disk = plain, state = State {}, earlier = List<Disk>()
  for number, step in steps {
    draft = Draft.new(disk.tree(), state)
    match step {
      :install(spots) => {
        files = spots.map(spot => File {
          path: spot.path,
          digest: digest.of(""),
          slot: "{number} {spot.name}",
          credit: Credit {},
        })

        plan = draft.install(Setup { pack: "p", mods: [], left_out: [], files }) catch _ {
          expect spots.has(:top) and (spots.has(:deep) or spots.has(:deep_too))
          continue
        }

        earlier.push(disk)
        var expected: Map<Text, Text> = Map.of_pairs([("data/own", "own")])
        for spot in spots {
          disk.store["{number} {spot.name}"] = "{number} {spot.name}"
          expected[spot.path.lower_ascii()] = "{number} {spot.name}"
        }

        disk.follow(plan.journal)
        state = plan.after
        expect disk.files.size == expected.size and disk.files.has("Data/Own")
        expect disk.files.all((path, text) => expected.get(path.lower_ascii()) == text)
      }
      :roll_back => {
        expected = earlier.pop() else continue
        plan = draft.roll_back()
        disk.follow(plan.journal)
        state = plan.after
        expect disk.files == expected.files and disk.folders == expected.folders
      }
    }

    in_use = state.slots_in_use()
    disk.store.retain((slot, _) => in_use.has(slot))
    expect disk.store.size == in_use.size
  }
}

// A folder that the player makes, which is maps or maps/a in some spelling.
data PlayersFolder { capitals: u32, is_deep: Bool, has_save: Bool }

fn Disk.add_players(edit self, folder: Str, save: Text?) {
  @folders.extend(game_path.folders_above(folder) + [copy folder])
  if save is some(name) { @files["{folder}/{name}"] = "mine" }
}

fn Disk.install(edit self, state: State, path: Str) -> State {
  slot = "{state.next_run()}-0-0"
  @store[slot] = "new"
  files = [File { path, digest: digest.of("new"), slot, credit: Credit {} }]
  plan = Draft.new(@tree(), state).install(Setup { pack: "p", mods: [], left_out: [], files })
  @follow(plan.journal)
  plan.after
}

test "the last rollback leaves just the player's folders, however theirs and a pack's are spelled" (
  rounds: List<(u32, PlayersFolder)>,
) {
  var disk = Disk {}, expected = Disk {}, state = State {}
  for number, (capitals, made) in rounds {
    state = disk.install(state, scene.recase("maps/a/b", capitals))

    // A folder that's there already doesn't become the player's, unless they save something in it.
    folder = scene.recase(if made.is_deep { "maps/a" } else { "maps" }, made.capitals)
    if disk.folders.has(folder) and not made.has_save { continue }
    save: Text? = if made.has_save { "save{number}" } else { none }
    disk.add_players(folder, save)
    expected.add_players(folder, save)
  }

  for _ in rounds {
    plan = Draft.new(disk.tree(), state).roll_back()
    disk.follow(plan.journal)
    state = plan.after
  }

  expect disk.folders == expected.folders and disk.files == expected.files
}
