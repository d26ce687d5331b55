// What each command does to a game. Each returns the text to print.
import io
import ./digest
import ./game { Game }
import ./pack
import ./plan { Draft }
import ./prepare
import ./report
import ./tree

pub data NothingToRollBack {}

pub NothingToRollBack is Shown {
  fn text(self) -> LogLine { "no pack is installed, so there's nothing to roll back" }
}

pub fn install(pack_path: Path, game_path: Path, max_fetches: Int, is_verbose: Bool) -> Text {
  sources = io.Folder.open_to_read(pack_path)
  wanted = pack.load(sources)
  game.with_game(game_path, held => {
    draft = Draft.new(tree.scan(held.folder), held.state)
    job = prepare.Job {
      pack: wanted,
      sources,
      game: held,
      plain_game: draft.game,
      max_fetches,
      is_verbose,
    }

    prepared = job.run()
    plan = draft.install(prepared)
    held.switch(plan)
    report.of(plan.after)
  })
}

pub fn roll_back(game_path: Path) -> Text {
  game.with_game(game_path, held => {
    if held.state.setups.is_empty() { fail NothingToRollBack {} }
    plan = Draft.new(tree.scan(held.folder), held.state).roll_back()
    held.switch(plan)
    report.of(plan.after)
  })
}

pub fn status(game_path: Path) -> Text {
  game.with_game(game_path, held => report.of(held.state, altered_files(held)))
}

// Returns the installed files that something else has changed or deleted since.
fn altered_files(held: Game) -> Set<Text> {
  var altered = Set<Text>()
  present = held.state.setups.last() else return altered
  on_disk = tree.scan(held.folder)
  for file in present.files {
    is_intact = on_disk.find(file.path) is some(node)
      and digest.of_file(held.folder, node.path) == file.digest
    if not is_intact { altered.add(file.path) }
  }

  altered
}
