// A setup is what a pack comes to: the winner of each path, and the mods that were left out.
part proofs/setup

import ./digest { Digest }
import ./game_path { PathKey }
import ./index { Action }
import ./pack { Pack }
import ./progress { Progress }
import ./store { Slot }
import ./tree { Conflict }

pub data Setup { pack: Text, mods: List<Text>, left_out: List<LeftOut>, files: List<File> }
pub data LeftOut { mod: Text, reason: Text }

pub data File {
  path: Text,
  digest: Digest,
  slot: Slot? = none,  // none while it's in the game, or if the player deleted it from there
  credit: Credit,
  // The game's own file, if this is a patched copy of that. An earlier version didn't record it.
  made_from: Digest? = none,
}

pub data Credit {
  supplier: Text? = none,  // none if it's the game's own file, with patches
  patched_by: List<Text> = [],
  overridden: List<Text> = [],  // the mods whose files or patches lost to the supplier
}

pub fn File.key(self) -> PathKey { game_path.key(@path) }

// Spellings don't count, nor the files' order, which depends on them. Nor does why a mod was left
// out, which can depend on timing.
pub fn Setup.is_same_as(self, other: Setup) -> Bool {
  @pack == other.pack
    and @mods == other.mods
    and @left_out.map(each => each.mod) == other.left_out.map(each => each.mod)
    and by_path(@files) == by_path(other.files)
}

fn by_path(files: [File]) -> Map<PathKey, (Digest, Credit)> {
  Map.of(files, file => (file.key(), (file.digest, file.credit)))
}

// Fails if one mod supplies a file where another needs a folder.
pub fn Setup.check_no_clash(self) {
  supplied =
    Map.of_pairs(@files.filter_map(file => (file.key(), (try file.credit.supplier, file.path))))
  for _, (mod, path) in supplied {
    for folder in game_path.folders_above(path) {
      if supplied.get(game_path.key(folder)) is some((other, file)) {
        fail Conflict {
          reason: "{other} has the file {file}, where {mod} needs a folder for {path}",
        }
      }
    }
  }
}

fn Credit.add(edit self, mod: Str, action: Action) {
  match action {
    :supply => {
      if @supplier is some(supplier) { @overridden.push(supplier) }
      @overridden += replace(edit @patched_by, [])
      @supplier = mod
    }
    :patch => @patched_by.push(mod)
  }
}

// The files come in the order of the first mod that has each, and are spelled as it spells them.
pub fn of(pack: Pack, mods: [Progress]) -> Setup {
  require mods.size == pack.mods.size and mods.all(mod => mod.is_settled())

  // Each path of a mod that succeeded has a file, and only one, whatever its case.
  claim every key: PathKey {
    if mods.any(mod => provides(mod, key)) {
      any file in result.files { game_path.has_key(file.path, key) }
    }
  }

  claim every j in 0..result.files.size {
    every i in 0..j { result.files[i].key() != result.files[j].key() }
  }

  // Each file is its path's winner, and is credited to the right mods.
  claim every file in result.files { is_winner(file, mods, file.key()) }
  claim every file in result.files { is_credited(file.credit, pack, mods, file.key(), mods.size) }

  claim every file in result.files { not file.key().is_reserved() }

  // Each mod is listed as installed or as left out, whichever it was.
  claim result.mods == names_of(pack, mods, true)
  claim result.left_out.map(each => each.mod) == names_of(pack, mods, false)

  var installed = List<Text>(), left_out = List<LeftOut>(), files = Map<PathKey, File>()
  for at, mod in mods {
    invariant every key: PathKey {
      files.has(key) == mods[..at].any(done => provides(done, key))
    }

    invariant every key, file in files {
      game_path.has_key(file.path, key) and not key.is_reserved()
    }

    invariant every key, file in files { is_winner(file, mods[..at], key) }
    invariant every key, file in files { is_credited(file.credit, pack, mods, key, at) }
    invariant installed == names_of(pack, mods[..at], true)
    invariant left_out.map(each => each.mod) == names_of(pack, mods[..at], false)

    name = pack.mods[at].name
    if mod.stage is :left_out(reason) {
      left_out.push(LeftOut { mod: name, reason })
    } else {
      installed.push(name)
      spec before = files
      add_mod(edit files, mod, name)
      prove every key, file in files { is_credited(file.credit, pack, mods, key, at + 1) } by {
        credit_follows(before.get(key), file, pack, mods, key, at)
      }
    }
  }

  chosen = files.values()
  prove every key: PathKey {
    if files.has(key) {
      any file in chosen { game_path.has_key(file.path, key) }
    }
  } by {
    prove chosen.has(files[key])
    prove game_path.has_key(files[key].path, key)
  }

  Setup { pack: pack.name, mods: installed, left_out, files: chosen }
}

fn add_mod(edit files: Map<PathKey, File>, mod: Progress, name: Str) {
  claim every key: PathKey {
    is_updated((old files).get(key), files.get(key), mod, name, key)
  }

  for key, entry in mod.index.entries {
    invariant every other: PathKey {
      if _rest.has(other) {
        files.get(other) == (old files).get(other)
      } else {
        is_updated((old files).get(other), files.get(other), mod, name, other)
      }
    }

    content = mod.contents.get(key) else panic("a mod that's ready has all of its files")
    edit file =
      files.get_or_insert(key, File { path: entry.path, digest: content.digest, credit: Credit {} })

    file.digest = content.digest
    file.slot = content.slot
    file.credit.add(name, entry.action)
  }
}

spec fn comes_from(file: File, mod: Progress, key: PathKey) -> Bool {
  mod.contents.get(key) is some(content)
    and file.slot == content.slot
    and file.digest == content.digest
}

// The mod succeeded, and has a file or a patch for the path.
spec fn provides(mod: Progress, key: PathKey) -> Bool {
  mod.stage is :ready and mod.index.entries.has(key)
}

spec fn supplies(mod: Progress, key: PathKey) -> Bool {
  mod.stage is :ready and mod.index.entries.get(key) is some(entry) and entry.action is :supply
}

// The file is what the last of the mods that provide its path left there.
spec fn is_winner(file: File, mods: [Progress], key: PathKey) -> Bool {
  mods.find_last_where(mod => provides(mod, key)) is some(at) and comes_from(file, mods[at], key)
}

// A patch's base is the file that the earlier mods would have installed by themselves.
pub proof fn base_is_the_winner(file: File, mods: [Progress], key: PathKey) {
  require mods.all(mod => mod.is_settled())
  claim if is_winner(file, mods, key) {
    progress.underlying(mods, key) is :certain(:from_mod(base)) and file.slot == base.slot
  }

  claim (progress.underlying(mods, key) is :certain(:games_own))
    == not mods.any(mod => provides(mod, key))
}

// Among the first `count` mods, the supplier is the last that has a whole file. It wins over the
// providers before it, and is patched by those after it.
spec fn is_credited(
  credit: Credit,
  pack: Pack,
  mods: [Progress],
  key: PathKey,
  count: Int,
) -> Bool {
  last = last_supplier(mods, key, count)
  credit.supplier == pack.mods.get(last)?.name
    and credit.overridden == providers(pack, mods, key, 0, last)
    and credit.patched_by == providers(pack, mods, key, last + 1, count)
}

// It's -1 if there's none, and the file is the game's own.
spec fn last_supplier(mods: [Progress], key: PathKey, count: Int) -> Int {
  claim result == -1 or (0 <= result < min(count, mods.size) and supplies(mods[result], key))

  if count <= 0 { return -1 }
  if mods.get(count - 1) is some(mod) and supplies(mod, key) { return count - 1 }
  last_supplier(mods, key, count - 1)
}

// The names of the mods in from..to that provide the path, in order.
spec fn providers(pack: Pack, mods: [Progress], key: PathKey, from: Int, to: Int) -> [Text] {
  decreases max(to - from, 0)

  if to <= from { return [] }
  earlier = providers(pack, mods, key, from, to - 1)
  (some(mod), some(listed)) = (mods.get(to - 1), pack.mods.get(to - 1)) else return earlier
  if provides(mod, key) { earlier + [listed.name] } else { earlier }
}

spec fn names_of(pack: Pack, mods: [Progress], succeeded: Bool) -> [Text] {
  (some(mod), some(listed)) = (mods.last(), pack.mods.get(mods.size - 1)) else return []
  earlier = names_of(pack, mods[..mods.size - 1], succeeded)
  if (mod.stage is :ready) == succeeded { earlier + [listed.name] } else { earlier }
}
