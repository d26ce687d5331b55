// A pack: the list of mods that players share, as pack.json.
import io
import json { Json }
import system
import unicode

const file_name: Str = "pack.json"

// What the report calls the game, where it would name a mod.
pub const games_name: Str = "(game)"

type Name = Text where not it.is_blank(), "can't be blank"

// `source` is the mod's folder, inside the pack's. `needs` names the earlier mods that it can't be
// installed without.
pub data Mod { name: Name, source: Name, optional: Bool = false, needs: List<Text> = [] }

// The mods are in priority order, and a later one wins.
pub data Pack { name: Name, mods: List<Mod> }

pub Pack is Json

pub data InvalidPack { reason: Text }

pub InvalidPack is Shown {
  fn text(self) -> LogLine { "pack.json: {system.unquoted_line(@reason)}" }
}

pub spec fn has_unique_names(mods: [Mod]) -> Bool {
  every j in 0..mods.size {
    every i in 0..j { mods[i].name != mods[j].name }
  }
}

spec fn needs_only_earlier(mods: [Mod]) -> Bool {
  every at, mod in mods {
    every name in mod.needs {
      any earlier in 0..at { mods[earlier].name == name }
    }
  }
}

pub fn parse(text: [u8]) -> Pack {
  claim if succeeds {
    has_unique_names(result.mods) and needs_only_earlier(result.mods)
  }

  pack = json.decode_strict<Pack>(text) catch e { fail InvalidPack { reason: "{e}" } }

  var names = Set<Text>()
  for at, mod in pack.mods {
    invariant every name: Text {
      names.has(name) == pack.mods[..at].any(done => done.name == name)
    }

    if unicode.name_key(mod.name) == games_name {
      fail InvalidPack { reason: "a mod can't be named {games_name}" }
    }

    if mod.needs.first_where(name => not names.has(name)) is some(name) {
      fail InvalidPack { reason: "{mod.name} needs {name}, which isn't an earlier mod" }
    }

    if not names.add(mod.name) { fail InvalidPack { reason: "two mods are named {mod.name}" } }
  }

  pack
}

pub fn load(folder: io.Folder) -> Pack { parse(folder.read(file_name)) }
