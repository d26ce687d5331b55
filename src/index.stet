// A mod's index says which paths it touches. It arrives before the mod's files do.
import ./game_path { PathKey }

pub type Action = supply | patch
pub data Entry { path: Text, action: Action }
pub type Index { pub readonly entries: Map<PathKey, Entry> = Map() }

// A failure that is one mod's own. Trouble in the game's folder is never one of these, or it
// would quietly change what gets installed.
pub data ModFailure { reason: Text }

pub fn Index.empty() -> Index { Index {} }

pub fn Index.new(take entries: List<Entry>) -> Index {
  var index = Index.empty()
  for entry in take entries {
    if game_path.is_reserved(entry.path) {
      fail ModFailure { reason: "{entry.path} is reserved for the installer" }
    }

    key = game_path.key(entry.path)
    if index.entries.has(key) { fail ModFailure { reason: "it has {entry.path} twice" } }
    index.entries[key] = entry
  }

  for _, entry in index.entries {
    for folder in game_path.folders_above(entry.path) {
      if index.entries.has(game_path.key(folder)) {
        fail ModFailure { reason: "it has {folder} as both a file and a folder" }
      }
    }
  }

  index
}
