// A mod's index says which paths it touches. It arrives before the mod's files do.
import ./game_path { PathKey }

pub type Action = supply | patch

// `path` is in the game, and `location` is where the file or the patch is in the pack's folder.
pub data Entry { path: Text, action: Action, location: Text }

pub type Index { pub readonly entries: Map<PathKey, Entry> = Map() }
  // No mod has a path in an installer's folder, where the backups are.
  claim every key, entry in @entries {
    game_path.has_key(entry.path, key) and not key.is_reserved()
  }

// A failure that is one mod's own. Trouble in the game's folder is never one of these, or it
// would quietly change what gets installed.
pub data ModFailure { reason: Text }

pub fn Index.empty() -> Index { Index {} }

pub fn Index.new(take entries: List<Entry>) -> Index {
  // It has exactly these entries, so none has pushed out another.
  claim if succeeds {
    result.entries.size == (old entries).size
      and every entry in old entries { result.entries.get(game_path.key(entry.path)) == entry }
  }

  var index = Index.empty()
  for entry in take entries {
    key = game_path.key(entry.path)
    if key.is_reserved() {
      fail ModFailure { reason: "{entry.path} is reserved for the installer" }
    }

    if index.entries.has(key) { fail ModFailure { reason: "it has {entry.path} twice" } }
    index.entries[key] = entry
  }

  for _, entry in index.entries {
    for folder in game_path.folders_above(entry.path) {
      if index.entries.has(game_path.key(folder)) {
        fail ModFailure { reason: "it has {folder} as both a file and a folder" }
      }
    }
  }

  index
}
