// A game's folder, held for one run, and the records that make a switch all or nothing.
//
// A switch saves its journal, carries it out, and then saves the new state. That last save is the
// moment when it counts. A journal that's ahead of the state is undone.
import cores
import file_trees
import io
import json
import system
import tasks
import ./changes { Found }
import ./digest { Digest }
import ./game_path { own_folder }
import ./journal
import ./kept
import ./ledger { Ledger }
import ./plan { Plan }
import ./state { Incoming, Journal, Move, State }
import ./store { Slot }
import ./tree { Conflict }
import ./warning { warn }

const state_file: Text = "{own_folder}/state.json"
const journal_file: Text = "{own_folder}/journal.json"

pub type Game { pub readonly folder: io.Folder, pub readonly state: State }

// Why a game can't be opened or switched.
pub type Obstacle = in_use | damaged(Text) | missing_backups(Text) | cannot_undo(Text)

// Calls `work` with a game that no other run is using, and that has one whole setup in it, but for
// any losses that are accepted.
pub fn with_game<T: Owned, E>(
  path: Path,
  accepts_losses: Bool = false,
  work: fn(Game) -> T fails E,
) -> T {
  folder = io.Folder.open_to_edit(path)
  _lock = folder.lock(wait: 0s) catch io.Error { reason: :busy, .. } { fail Obstacle.in_use }
  game = Game { state: tasks.uncanceled(forever, () => settle(folder, accepts_losses)), folder }
  outcome = work(game) catch failure {
    settle_or_warn(path)
    fail failure
  }

  settle_or_warn(path)
  outcome
}

// The state goes first, so that a store without one is known to have lost it.
pub fn Game.make_store(self) {
  @folder.make_folders(own_folder)
  if not @folder.exists(state_file) { save_state(@folder, @state) }
  @folder.make_folders(store.folder)
}

// Once it has begun, Ctrl-C doesn't stop it. If it fails, `with_game` undoes it. Returns the paths
// whose backups went back damaged, since refusing those would hold back all of the good ones too.
pub fn Game.switch(self, take plan: Plan) -> List<Text> {
  // The plan is followed as it came, and only the files' digests are added.
  claim before commit(_, followed) {
    followed.journal == Journal { ..(old plan).journal, contents: followed.journal.contents }
      and followed.after
        == State { ..(old plan).after, backup_digests: followed.after.backup_digests }
  }

  @check_stored(plan.journal.ins)
  plan.journal.contents = @read_contents(plan)
  damaged = @damaged_backups(plan.journal)
  for path in damaged {
    warn("the backup of {path} has been changed or damaged, so check that file")
  }

  plan.after.backup_digests = @digests_of_backups(plan)
  tasks.uncanceled(forever, () => commit(@folder, plan))
  damaged
}

fn Game.check_stored(self, moves: [Incoming]) {
  missing = moves
    .filter(move => not store.has(@folder, move.slot))
    .map(move => "{store.path_of(move.slot)} is missing, and should hold {move.path}")

  if not missing.is_empty() { fail Obstacle.missing_backups(missing.join("; ")) }
}

// Reads every file that the switch moves, but for the downloads.
fn Game.read_contents(self, plan: Plan) -> Map<Slot, Found> {
  stored = plan.journal.ins.filter(move => not move.is_download())
  files =
    plan.journal.outs + stored.map(move => Move { path: store.path_of(move.slot), slot: move.slot })
  discarded = Set.of(plan.after.discarded.map(file => file.slot))
  found: List<Found?> = cores.map(files, file => {
    some(changes.content_at(@folder, file.path)) catch e {
      // A discarded file that can't be read is kept.
      if e.reason is :denied and discarded.has(file.slot) { none } else { fail e }
    }
  })

  var contents = Map<Slot, Found>()
  for at, file in files {
    if found[at] is some(content) { contents[file.slot] = content }
  }

  contents
}

// Returns the paths of the incoming backups that aren't as they left the game.
fn Game.damaged_backups(self, steps: Journal) -> List<Text> {
  ledger = Ledger.new(@state)
  steps.ins
    .filter(
      move => steps.contents.get(move.slot) is some(found) and not ledger.allows(move.slot, found)
    )
    .map(move => move.path)
}

// An earlier pack's files count too, since a rollback has to return them as the player left them.
fn Game.digests_of_backups(self, plan: Plan) -> Map<Slot, Digest> {
  in_use = plan.after.slots_in_use()
  var digests = @state.backup_digests.filter((slot, _) => in_use.has(slot))
  for move in plan.journal.outs {
    if in_use.has(move.slot) and plan.journal.contents.get(move.slot) is some(:file(found)) {
      digests[move.slot] = found
    }
  }

  digests
}

fn commit(folder: io.Folder, plan: Plan) {
  // The game isn't touched until the journal is saved, nor the switch recorded until it's complete.
  claim before journal.carry_out(_, steps) { last save_journal(_, steps) returned _ }
  claim before save_state(_, state) {
    state == plan.after and journal.carry_out(_, plan.journal) returned _
  }

  // It succeeds only if the new state was saved, or has been read back.
  claim if succeeds {
    save_state returned _ or (last load_state returned found and found.run == plan.after.run)
  }

  downloads = plan.journal.ins.filter(move => move.is_download())
  folder.sync_all(downloads.map(move => store.path_of(move.slot)) + [store.folder])
  save_journal(folder, plan.journal)
  journal.carry_out(folder, plan.journal)

  // A save that fails may still have happened.
  save_state(folder, plan.after) catch e {
    if load_state(folder).run != plan.after.run { fail e }
  }
}

fn save_journal(folder: io.Folder, steps: Journal) {
  // These steps are saved for good, in the file that the next run recovers from.
  claim if succeeds {
    any io.Folder.save(game, path, text, _, durable) returned _ {
      game.name == folder.name
        and path == ".modpack/journal.json"
        and json.spells(text, steps)
        and durable
    }
  }

  claim io.Folder.save.calls.size <= 1

  folder.save(journal_file, json.encode(steps))
}

fn save_state(folder: io.Folder, state: State) {
  claim if succeeds {
    any io.Folder.save(game, path, text, _, durable) returned _ {
      game.name == folder.name
        and path == ".modpack/state.json"
        and json.spells(text, state)
        and durable
    }
  }

  claim io.Folder.save.calls.size <= 1

  folder.save(state_file, json.encode(state))
}

fn load_journal(folder: io.Folder) -> Journal {
  // Whatever `save_journal` left is read back as it was.
  claim io.Folder.read(path: ".modpack/journal.json") called
  claim every io.Folder.read returned text {
    every steps: Journal {
      if json.spells(text, steps) { succeeds and result == steps }
    }
  }

  saved = folder.read(journal_file)
  json.decode_saved<Journal>(saved) catch e { fail Obstacle.damaged("{journal_file}: {e}") }
}

fn load_state(folder: io.Folder) -> State {
  claim every io.Folder.read(_, path, _) returned text {
    path == ".modpack/state.json" and every state: State {
      if json.spells(text, state) { succeeds and result == state }
    }
  }

  // A run that was killed may have left its last save visible, but not yet durable.
  claim if succeeds { io.Folder.sync(path: own_folder) returned _ }

  folder.sync(own_folder)
  if not folder.exists(state_file) {
    if folder.exists(store.folder) or folder.exists(journal_file) {
      fail Obstacle.damaged("{state_file} is missing")
    }

    return State {}
  }

  saved = folder.read(state_file)
  json.decode_saved<State>(saved) catch e { fail Obstacle.damaged("{state_file}: {e}") }
}

// Undoes a switch that didn't complete, and removes whatever is no longer needed.
fn settle(folder: io.Folder, accepts_losses: Bool = false) -> State {
  // A switch that was recorded is never undone.
  claim before journal.undo(_, steps, _, _) {
    load_journal returned steps and last load_state returned state and steps.run > state.run
  }

  // One that wasn't is undone before its journal or any of its files is thrown away.
  claim before remove_journal(_) { load_journal returned _ and is_recovered() }
  claim before tidy(_, state) { load_state returned state and is_recovered() }
  claim before tidy(_, _) {
    load_journal returned _ or io.Folder.exists(path: journal_file) returned false
  }

  if not folder.exists(own_folder) { return State {} }
  state = load_state(folder)

  // The store can be empty, and some ways of copying a game leave out empty folders.
  if folder.exists(state_file) and not folder.exists(store.folder) {
    folder.make_folders(store.folder)
  }

  if folder.exists(journal_file) {
    steps = load_journal(folder)
    if steps.run > state.run {
      journal.undo(folder, steps, state, accepts_losses) catch e {
        match e {
          journal.Losses(losses) => fail losses
          io.Error(failure) => fail Obstacle.cannot_undo("{failure}")
          Conflict(conflict) => fail Obstacle.cannot_undo(conflict.reason)
        }
      }

      kept.rescue_edited(folder, steps.discarded_by_undo())
      warn("an unfinished switch was undone, and the previous setup is back")
    }

    remove_journal(folder)
  }

  tidy(folder, state)
  if state.setups.is_empty() { State {} } else { state }
}

spec fn is_recovered() -> Bool {
  every load_journal returned steps {
    (last load_state returned state and steps.run <= state.run)
      or journal.undo(_, steps, _, _) returned _
  }
}

fn remove_journal(folder: io.Folder) { folder.remove(journal_file) }

// This doesn't fail, since the command has already succeeded or has its own failure to report.
fn settle_or_warn(path: Path) {
  // The folder is opened afresh, because once a handle has failed to sync, it keeps failing.
  _ = tasks.uncanceled(forever, () => settle(io.Folder.open_to_edit(path))) catch e {
    warn("couldn't clean up, so run `modpack status` before you play: {e}")
  }
}

fn tidy(folder: io.Folder, state: State) {
  // Nothing that a rollback needs is deleted, and the player's edits are rescued first.
  claim before store.remove(_, slot) {
    state.can_spare(slot) and kept.rescue_edited(_, state.discarded) returned _
  }

  claim before remove_records(_) {
    state.setups.is_empty() and kept.rescue_edited(_, state.discarded) returned _
  }

  // So are the game's old versions.
  claim before store.remove(_, _) { kept.rescue_superseded(_, state.superseded) returned _ }

  claim never uses files except [
    files.read,
    io.Folder.sync,
    kept.rescue_edited,
    kept.rescue_superseded,
    store.remove,
    remove_records,
    remove_unfinished_saves,
  ]

  // The next run reuses the names of a failed run's slots, so their removal has to be durable.
  claim if succeeds {
    after store.remove(_, _) returned _ { io.Folder.sync(path: store.folder) returned _ }
  }

  kept.rescue_edited(folder, state.discarded)
  kept.rescue_superseded(folder, state.superseded)
  kept.sync(folder)
  remove_unfinished_saves(folder)
  for slot in spare_slots(state, store.slots(folder)) { store.remove(folder, slot) }
  folder.sync(store.folder)
  if state.setups.is_empty() { remove_records(folder) }
}

// Every file that leaves the game is recorded, so one that isn't shows that a record has been lost.
fn spare_slots(state: State, stored: [Slot]) -> List<Slot> {
  claim if succeeds {
    every slot in result { state.can_spare(slot) }
  }

  in_use = state.slots_in_use()
  dropped =
    Set.of(state.discarded.map(file => file.slot) + state.superseded.map(backup => backup.slot))
  spare = stored.filter(slot => not in_use.has(slot))
  if spare.first_where(slot => store.is_from_game(slot) and not dropped.has(slot)) is some(slot) {
    fail Obstacle.damaged("{store.path_of(slot)} came from the game, but there's no record of it")
  }

  spare
}

fn remove_unfinished_saves(folder: io.Folder) {
  for name in folder.list_names(own_folder) {
    if file_trees.is_unfinished(name) { folder.remove("{own_folder}/{name}") }
  }
}

fn remove_records(folder: io.Folder) {
  // The store goes only if it's empty.
  claim never uses files except [io.Folder.remove, io.Folder.remove_folder_if_empty]

  folder.remove(store.folder)
  folder.remove(state_file)
  _ = folder.remove_folder_if_empty(own_folder)
}

pub Obstacle is Shown {
  fn text(self) -> LogLine {
    system.unquoted_line(match self {
      :in_use => "another run is working on this game"
      :damaged(what) => "the installer's records are damaged: {what}. Put that right, or else move "
        + "{own_folder} out of the game, and install the game afresh"
      :missing_backups(what) =>
        "the installer's records are damaged: {what}. Put each back. Or use "
          + "--updated, which needs no earlier pack's file, nor the backup of a file that has changed"
      :cannot_undo(why) =>
        "an unfinished switch can't be undone: {why}. Put that right, and try again"
    })
  }
}
