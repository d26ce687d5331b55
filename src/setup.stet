// A setup is what a pack comes to: the winner of each path, and the mods that were left out.
import ./digest { Digest }
import ./game_path { PathKey }
import ./pack { Pack }
import ./progress { Progress }
import ./store { Slot }

pub data Setup { pack: Text, mods: List<Text>, left_out: List<LeftOut>, files: List<File> }
pub data LeftOut { mod: Text, reason: Text }

pub data File {
  path: Text,
  digest: Digest,
  slot: Slot? = none,  // none while it's in the game, or if the player deleted it from there
  credit: Credit,
}

pub data Credit {
  supplier: Text? = none,  // none if it's the game's own file, with patches
  patched_by: List<Text> = [],
  overridden: List<Text> = [],  // the mods whose files or patches lost to the supplier
}

// Spellings don't count, and nor does why a mod was left out, which can depend on timing.
pub fn Setup.is_same_as(self, other: Setup) -> Bool {
  @pack == other.pack
    and @mods == other.mods
    and @left_out.map(each => each.mod) == other.left_out.map(each => each.mod)
    and @files.map(identity) == other.files.map(identity)
}

fn identity(file: File) -> (PathKey, Digest, Credit) {
  (game_path.key(file.path), file.digest, file.credit)
}

fn Credit.change_supplier(edit self, mod: Str) {
  if @supplier is some(supplier) { @overridden.push(supplier) }
  @overridden += replace(edit @patched_by, [])
  @supplier = mod
}

// The files come in the order of the first mod that has each, and are spelled as it spells them.
pub fn of(pack: Pack, mods: [Progress]) -> Setup {
  require mods.size == pack.mods.size and mods.all(mod => mod.is_settled())

  var installed = List<Text>(), left_out = List<LeftOut>(), files = Map<PathKey, File>()
  for at, mod in mods {
    name = pack.mods[at].name
    if mod.stage is :left_out(reason) {
      left_out.push(LeftOut { mod: name, reason })
      continue
    }

    installed.push(name)
    for key, entry in mod.index.entries {
      content = mod.contents.get(key) else panic("a mod that's ready has all of its files")
      edit file = files.get_or_insert(key, File {
        path: entry.path,
        digest: content.digest,
        credit: Credit {},
      })

      file.digest = content.digest
      file.slot = content.slot
      match entry.action {
        :supply => file.credit.change_supplier(name)
        :patch => file.credit.patched_by.push(name)
      }
    }
  }

  Setup { pack: pack.name, mods: installed, left_out, files: files.values() }
}
