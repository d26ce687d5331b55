// What each command does to a game. Each returns what there is to print.
import file_details
import io
import system
import ./changes { Changes }
import ./digest
import ./game { Game }
import ./game_path
import ./pack { Pack }
import ./plan { Draft, Plan }
import ./prepare
import ./report
import ./setup { Setup }
import ./store
import ./tree { Tree }
import ./updates { Watch }
import ./warning { warn }

pub data Outcome { output: Text, has_damaged_backup: Bool = false }

// The player's word that the game has been updated, and the files that they changed themselves.
pub data AfterUpdate { mine: List<Text> }

pub data NothingToRollBack {}

pub NothingToRollBack is Shown {
  fn text(self) -> LogLine { "no pack is installed, so there's nothing to roll back" }
}

pub data NotInstalled { paths: List<Text> }

pub NotInstalled is Shown {
  fn text(self) -> LogLine {
    "--mine names no file of an installed pack: {system.unquoted_line(@paths.join(", "))}"
  }
}

pub fn install(
  pack_path: Path,
  game_folder: Path,
  max_fetches: Int,
  is_verbose: Bool,
  after_update: AfterUpdate? = none,
) -> Outcome {
  // No pack is switched in until both checks for an update have passed.
  claim before Game.switch(_, _) {
    updates.Watch.check_patched returned _ and updates.check_added returned _
  }

  claim before Game.switch(held, _) {
    if after_update is not none and not held.state.setups.is_empty() {
      updates.check_installed returned _
    }
  }

  claim if succeeds {
    result.has_damaged_backup == any Game.switch returned damaged { not damaged.is_empty() }
  }

  sources = io.Folder.open_to_read(pack_path)
  request = Request { pack: pack.load(sources), sources, max_fetches, is_verbose }
  game.with_game(game_folder, held => {
    check_mine(held, after_update)
    if after_update is some(said) and not held.state.setups.is_empty() {
      install_on_updated_game(held, request, said.mine)
    } else {
      install_as_usual(held, request)
    }
  })
}

// The pack to install, and how to fetch it.
data Request { pack: Pack, sources: io.Folder, max_fetches: Int, is_verbose: Bool }

fn Request.prepare(self, held: Game, plain_game: Tree) -> (Setup, Watch) {
  job = prepare.Job {
    pack: @pack,
    sources: @sources,
    game: held,
    plain_game,
    max_fetches: @max_fetches,
    is_verbose: @is_verbose,
  }

  (prepared, watch) = job.run()
  prepared.check_no_clash()
  (prepared, watch)
}

// The game at one moment. The downloads may take long, so an install looks before and after them,
// and plans its switch for the game as it is then.
data Snapshot { on_disk: Tree, altered: Changes }

fn Snapshot.new(held: Game) -> Snapshot {
  on_disk = tree.scan(held.folder)
  Snapshot { altered: altered_files(held, on_disk), on_disk }
}

// Reads the installed files again only if the scan shows a change.
fn Snapshot.refreshed(self, held: Game) -> Snapshot {
  on_disk = tree.scan(held.folder)
  altered = if on_disk == @on_disk { copy @altered } else { altered_files(held, on_disk) }
  Snapshot { on_disk, altered }
}

// Any installed pack is set aside as it is, for a rollback to return to.
fn install_as_usual(held: Game, request: Request) -> Outcome {
  start = Snapshot.new(held)
  plain_game = Draft.new(start.on_disk, held.state).game
  (prepared, watch) = request.prepare(held, plain_game)

  now = start.refreshed(held)
  watch.check_patched(prepared, held.folder, now.on_disk)
  updates.check_added(prepared, plain_game, start.on_disk, now.on_disk)

  // Installing the same again would only make the next rollback seem to do nothing. What has
  // changed during the downloads isn't repaired, since that would bury an update.
  if start.altered.is_empty()
      and held.state.setups.last() is some(present)
      and prepared.is_same_as(present) {
    same = Setup { ..present, left_out: prepared.left_out }
    return Outcome { output: report.of(same, Set.of(now.altered.keys())) }
  }

  outcome = switch_in(held, Draft.new(take now.on_disk, held.state).install(prepared))
  for path, _ in now.altered {
    warn("{path} had been changed, and a rollback brings that back")
  }

  outcome
}

// The installed files that have changed become the game's own, unless they're among `mine`.
fn install_on_updated_game(held: Game, request: Request, mine: [Text]) -> Outcome {
  start = Snapshot.new(held)
  update = changes.without(start.altered, mine)
  plain_game = Draft.after_update(start.on_disk, held.state, update).game
  (prepared, watch) = request.prepare(held, plain_game) catch prepare.RequiredModFailed(failure) {
    // A patch may have failed only because its file changed, which is then the thing to name.
    updates.check_installed(start.altered, Snapshot.new(held).altered)
    fail failure
  }

  now = Snapshot.new(held)  // Refreshing isn't enough, since an updater can keep a file's time.
  updates.check_installed(start.altered, now.altered)
  watch.check_patched(prepared, held.folder, now.on_disk)
  updates.check_added(prepared, plain_game, start.on_disk, now.on_disk)

  draft = Draft.after_update(take now.on_disk, held.state, update)
  switch_in(held, draft.install(prepared)).with_update(update)
}

fn switch_in(held: Game, take plan: Plan) -> Outcome {
  inherit_permissions(held, plan)
  switch_and_report(held, plan)
}

// `altered` has the new setup's files that the report marks as changed.
fn switch_and_report(held: Game, take plan: Plan, altered: Set<Text> = Set()) -> Outcome {
  output = report.of(plan.after.setups.last(), altered)
  damaged = held.switch(plan)
  Outcome { output, has_damaged_backup: not damaged.is_empty() }
}

fn Outcome.with_update(self, update: Changes) -> Outcome {
  Outcome { ..self, output: report.of_update(update) + @output }
}

// Gives each new file the permissions of the game's own that it covers, so that a program still
// runs.
fn inherit_permissions(held: Game, plan: Plan) {
  leaving = Map.of(plan.journal.outs, move => (move.slot, move.path))
  backups = Map.of(plan.after.backups, backup => (backup.path, backup.slot))
  for move in plan.journal.ins {
    slot = backups.get(move.path) else continue
    own = held.folder.open(leaving.get(slot) else store.path_of(slot))
    _ = file_details.copy_permissions(
      own,
      held.folder.open_to_write(store.path_of(move.slot), create: false, durable: false),
    )
  }
}

pub fn roll_back(game_folder: Path, after_update: AfterUpdate? = none) -> Outcome {
  claim if succeeds {
    last Game.switch returned damaged and result.has_damaged_backup == not damaged.is_empty()
  }

  // No earlier pack comes back until it's been checked against the game.
  claim before Game.switch(held, _) {
    if after_update is none and held.state.setups is [.., returning, present] {
      updates.check_returning(returning, present) returned _
    }
  }

  game.with_game(game_folder, held => {
    check_mine(held, after_update)
    if held.state.setups.is_empty() { fail NothingToRollBack {} }
    if after_update is some(said) {
      roll_back_to_updated_game(held, said.mine)
    } else {
      roll_back_one_setup(held)
    }
  })
}

fn roll_back_one_setup(held: Game) -> Outcome {
  on_disk = scan_past_twins(held)
  outdated: List<Text> = match held.state.setups {
    [.., returning, present] => updates.check_returning(returning, present, held, on_disk)
    else => []
  }

  plan = Draft.new(on_disk, held.state).roll_back()
  altered = altered_in_store(held, plan)
  outcome = switch_and_report(held, plan, altered)
  for path in outdated {
    warn("{path} was made from an older version of the game's file, so install a pack afresh")
  }

  outcome
}

fn roll_back_to_updated_game(held: Game, mine: [Text]) -> Outcome {
  on_disk = scan_past_twins(held)
  update = changes.without(altered_files(held, on_disk), mine)
  plan = Draft.after_update(on_disk, held.state, update).finish()
  switch_and_report(held, plan).with_update(update)
}

fn check_mine(held: Game, after_update: AfterUpdate?) {
  said = after_update else return
  installed = Set.of((held.state.setups.last()?.files else []).map(file => file.key()))
  unknown = said.mine.filter(path => not installed.has(game_path.key(path)))
  if not unknown.is_empty() { fail NotInstalled { paths: unknown } }
}

// Returns the files of the returning pack that won't be as they were installed. They're read before
// the switch, so that a failure here can't make a rollback that's done seem to have failed.
fn altered_in_store(held: Game, plan: Plan) -> Set<Text> {
  returning = plan.after.setups.last() else return Set()
  locations = Map.of(plan.journal.ins, move => (move.path, store.path_of(move.slot)))
  var altered = Set<Text>()
  for file in returning.files {
    is_intact = locations.get(file.path) is some(location)
      and digest.of_file(held.folder, location) == file.digest

    if not is_intact { altered.add(file.path) }
  }

  altered
}

pub fn status(game_folder: Path, accepts_losses: Bool = false) -> Text {
  game.with_game(game_folder, accepts_losses, held => {
    altered = altered_files(held, scan_past_twins(held))
    report.of(held.state.setups.last(), Set.of(altered.keys()))
  })
}

// For `rollback` and `status`, a second spelling of an installed file is the player's own.
fn scan_past_twins(held: Game) -> Tree {
  var on_disk = tree.scan(held.folder)
  if held.state.setups.last() is some(present) {
    on_disk.choose_installed(present.files.map(file => file.path))
  }

  on_disk
}

fn altered_files(held: Game, on_disk: Tree) -> Changes {
  present = held.state.setups.last() else return Map()
  changes.find(held.folder, on_disk, present.files)
}
