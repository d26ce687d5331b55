// What each command does to a game. Each returns the text to print.
import io
import ./game
import ./pack
import ./plan { Draft }
import ./prepare
import ./report
import ./tree

pub fn install(pack_path: Path, game_path: Path, max_fetches: Int, is_verbose: Bool) -> Text {
  sources = io.Folder.open_to_read(pack_path)
  wanted = pack.load(sources)
  game.with_game(game_path, held => {
    draft = Draft.new(tree.scan(held.folder), held.state)
    job = prepare.Job {
      pack: wanted,
      sources,
      game: held,
      plain_game: draft.game,
      max_fetches,
      is_verbose,
    }

    prepared = job.run()
    plan = draft.install(prepared)
    held.switch(plan)
    report.of(plan.after.setups.last() else panic("an install leaves a setup"))
  })
}
