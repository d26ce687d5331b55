// Notices that the game was updated in a way that a pack would bury, during its downloads or while
// it was set aside.
import io
import system
import ./changes { Changes }
import ./digest { Digest }
import ./game { Game }
import ./game_path { PathKey }
import ./ledger { Ledger }
import ./setup { File, Setup }
import ./tree { Node, Tree }

pub type Updated = changed(path: Text) | appeared(path: Text)

pub Updated is Shown {
  fn text(self) -> LogLine {
    match self {
      :changed(path) => "{system.unquoted_line(path)} changed in the game during the downloads"
      :appeared(path) => "{system.unquoted_line(path)} appeared in the game during the downloads"
    }
  }
}

// A mod's patch was applied to the game's own file, which then had this digest.
pub data Applied {
  mod: Text,
  key: PathKey,
  digest: Digest,
  path_in_game: Text?,  // none if it was a backup, which no update can reach
}

// What has been seen of the game's files that have patches. The paths are spelled as in the scan.
pub type Watch {
  scanned: Map<Text, Digest> = Map(),  // what each held before the downloads, if that's known
  applied: List<Applied> = [],
}

pub fn Watch.new() -> Watch { Watch {} }
pub fn Watch.so_far(self) -> Watch { self }
pub fn Watch.knows(self, path: Str) -> Bool { @scanned.has(path) }
pub fn Watch.add_scanned(edit self, path: Str, take found: Digest) { @scanned[path] = found }
pub fn Watch.add_applied(edit self, take applied: Applied) { @applied.push(applied) }

// Records what each patched copy of one of the game's files was made from.
pub fn Watch.with_bases(self, take prepared: Setup) -> Setup {
  bases = Map.of(@applied, applied => ((applied.mod, applied.key), applied.digest))
  for edit file in prepared.files {
    if file.credit.supplier is none {
      file.made_from = bases[(file.credit.patched_by[0], file.key())]
    }
  }

  prepared
}

// Returns the digest that a file had when it was scanned, or none if it's too late to tell.
pub fn digest_as_scanned(game: io.Folder, node: Node) -> Digest? {
  found = digest.of_file(game, node.path) catch io.Error {
    reason: :missing | :denied | :link,
    ..,
  } {
    return none
  }

  if game.stat(node.path) == node.stat { found } else { none }
}

// Fails unless each game file that a successful mod patched held the same before the downloads,
// when it was patched, and now.
pub fn Watch.check_patched(self, prepared: Setup, game: io.Folder, now: Tree) {
  claim if succeeds {
    every applied in @applied {
      if prepared.mods.has(applied.mod) and applied.path_in_game is some(patched) {
        @scanned.get(patched) == applied.digest and any digest.of_file(_, path) returned found {
          game_path.is_same_file(path, patched) and found == applied.digest
        }
      }
    }
  }

  succeeded = Set.of(prepared.mods)
  for applied in @applied {
    if not succeeded.has(applied.mod) { continue }
    patched = applied.path_in_game else continue
    is_unchanged = @scanned.get(patched) == applied.digest
      and now.find(patched) is some(node)
      and digest.of_file(game, node.path) == applied.digest

    if not is_unchanged { fail Updated.changed(patched) }
  }
}

// Fails if a file has appeared, between two scans, at a path that the pack adds to the plain game.
pub fn check_added(prepared: Setup, plain_game: Tree, before: Tree, now: Tree) {
  for file in prepared.files {
    key = game_path.key(file.path)
    if not plain_game.nodes.has(key)
        and before.nodes.get(key)?.kind != :file
        and now.nodes.get(key) is some(Node { kind: :file, path, .. }) {
      fail Updated.appeared(path)
    }
  }
}

// Fails, and names each one, if any installed file isn't as it was before the downloads.
pub fn check_installed(before: Changes, now: Changes) {
  claim succeeds == (before == now)

  if before == now { return }
  paths = Set.of(before.keys() + now.keys()).keys()
  fail Updated.changed(paths.filter(path => before.get(path) != now.get(path)).join(", "))
}

pub data Outdated { pack: Text, paths: List<Text> }

pub Outdated is Shown {
  fn text(self) -> LogLine {
    system.unquoted_line(
      "{@pack} has patched copies of files that have since changed or gone: {@paths.join(", ")}. "
        + "The way on is `rollback --updated`, or a new install"
    )
  }
}

// Finds the returning pack's files that were made from a version that the game no longer has.
// Returns those that the present pack covers, which only get a warning. Fails if there are others,
// and names each one.
pub fn check_returning(returning: Setup, present: Setup, held: Game, on_disk: Tree) -> List<Text> {
  claim if succeeds {
    every file in returning.files { may_return(file, present) }
  }

  covered = Set.of(present.files.map(file => file.key()))
  backups = Map.of(held.state.backups, backup => (game_path.key(backup.path), backup.slot))
  ledger = Ledger.new(held.state)
  var to_warn_of = List<Text>(), to_refuse = List<Text>()
  for at, file in returning.files {
    invariant if to_refuse.is_empty() {
      every done in returning.files[..at] { may_return(done, present) }
    }

    base = file.made_from else continue
    if covered.has(file.key()) {
      is_unchanged = backups.get(file.key()) is some(slot) and ledger.allows(slot, :file(base))
      if not is_unchanged { to_warn_of.push(file.path) }
    } else {
      is_unchanged =
        on_disk.find(file.path) is some(node) and digest.of_file(held.folder, node.path) == base

      if not is_unchanged { to_refuse.push(file.path) }
    }
  }

  if not to_refuse.is_empty() { fail Outdated { pack: returning.pack, paths: to_refuse } }
  to_warn_of
}

spec fn may_return(file: File, present: Setup) -> Bool {
  file.made_from is none
    or any other in present.files { other.key() == file.key() }
    or any digest.of_file(_, path) returned found {
      game_path.is_same_file(path, file.path) and found == file.made_from
    }
}
