// A picture of a game's files and folders, in which letter case is irrelevant.
import io
import system
import ./game_path { PathKey }
import ./store { Slot }

pub type Kind =
  | file
  | stored(Slot)  // a file that belongs here, but is in the store for now
  | folder
  | special     // a link, a pipe or a device
  | twin(Text)  // the game also has this other spelling, so neither can be chosen

// `stat` is what the scan saw, and is none for what isn't on the disk yet.
pub data Node { path: Text, kind: Kind, stat: io.Stat? = none }

pub type Tree {
  pub readonly nodes: Map<PathKey, Node> = Map(),
  folders: Set<Text> = Set(),  // as the game spells them, which may be in more than one way
  spellings: Map<PathKey, List<Node>> = Map(),  // all that was found, where there's more than one
  // The pack's spelling, where it has been chosen over twins. Those are then missing from `nodes`.
  chosen: Map<PathKey, Text> = Map(),
  unreadable: Map<PathKey, io.Error> = Map(),  // the folders whose contents aren't known, and why
}
  claim every key, node in @nodes { game_path.has_key(node.path, key) }

// Something is in the way of a path that's needed.
pub data Conflict { reason: Text }

pub Conflict is Shown {
  fn text(self) -> LogLine { system.unquoted_line(@reason) }
}

pub fn Tree.new(take nodes: List<Node>) -> Tree {
  var tree = Tree {}
  for node in take nodes {
    if node.kind is :folder { tree.folders.add(node.path) }
    key = game_path.key(node.path)
    if edit tree.nodes.get(key) is some(first) {
      tree.spellings.get_or_insert(key, [first]).push(node)
      if first.kind is not :folder or node.kind is not :folder { first.kind = :twin(node.path) }
    } else {
      tree.nodes[key] = node
    }
  }

  tree
}

pub fn scan(game: io.Folder) -> Tree {
  var unreadable = Map<PathKey, io.Error>()
  entries = game.walk(
    "",
    folder => not game_path.is_in_own_folder(folder),
    (folder, failure) => { unreadable[game_path.key(folder)] = failure },
  )

  var tree = Tree.new(
    entries.filter(entry => not game_path.is_in_own_folder(entry.name)).map(entry => Node {
      path: entry.name,
      kind: match entry.stat.kind {
        :file => :file
        :folder => :folder
        else => :special
      },
      stat: entry.stat,
    })
  )

  tree.unreadable = unreadable
  tree
}

// Tells twins apart where one is spelled exactly as an installed file is, or a folder above it.
// The others are the player's, and no plan can then move them.
pub fn Tree.choose_installed(edit self, files: [Text]) {
  installed = Set.of(files)
  above = Set.of(files.flat_map(path => game_path.folders_above(path)))
  for key, found in copy @spellings {
    if found.all(node => node.kind is :folder) { continue }
    packs = found.first_where(node => {
      if node.kind is :folder { above.has(node.path) } else { installed.has(node.path) }
    }) else continue

    @chosen[key] = packs.path
    @put(packs.path, packs)
  }
}

// Fails as the scan did, if the path is inside a folder that it couldn't read.
pub fn Tree.check_readable(self, path: Str) {
  if @unreadable.is_empty() { return }
  for folder in game_path.folders_above(path) {
    if @unreadable.get(game_path.key(folder)) is some(failure) { fail failure }
  }
}

// Fails if there's no telling what's at the path.
pub fn Tree.find(self, path: Str) -> Node? {
  claim if succeeds {
    game_path.key(path) returns _ and result == @nodes.get(game_path.key(path))
  }

  @check_readable(path)
  for folder in game_path.folders_above(path) {
    if @node_at(folder) is some(node) and node.kind is :special {
      fail Conflict { reason: "{path} is behind {node.path}, which isn't a real folder" }
    }
  }

  @node_at(path)
}

fn Tree.node_at(self, path: Str) -> Node? {
  node = try @nodes.get(game_path.key(path))
  if node.kind is :twin(other) {
    fail Conflict { reason: "the game has both {node.path} and {other}" }
  }

  node
}

// A file fits if, in every spelling, there are only files at its path and only folders above it.
pub fn Tree.fits(self, path: Str) -> Bool {
  @kinds_at(path).all(kind => kind is :file | :stored(_))
    and game_path.folders_above(path).all(folder => @kinds_at(folder).all(kind => kind is :folder))
}

// Returns what the scan found at a path, in every spelling.
pub fn Tree.all_at(self, path: Str) -> List<Node> {
  key = game_path.key(path)
  if @spellings.get(key) is some(found) { return found }
  if @nodes.get(key) is some(node) { [node] } else { [] }
}

pub fn Tree.twins(self) -> List<Text> {
  @spellings.values().flat_map(found => found.map(node => node.path))
}

fn Tree.kinds_at(self, path: Str) -> List<Kind> {
  key = game_path.key(path)
  node = @nodes.get(key) else return []
  if node.kind is :twin(_) { @spellings[key].map(each => each.kind) } else { [node.kind] }
}

// Adds a stored file at a free path, spelled to match the folders that are there. Returns that
// spelling, and adds any folders that it needs to `new_folders`, outermost first.
pub fn Tree.add(edit self, path: Str, slot: Slot, edit new_folders: List<Text>) -> Text {
  claim if succeeds { game_path.is_same_file(result, path) }

  // The path was free, and nothing else is displaced.
  claim if succeeds {
    not (old @nodes).has(game_path.key(path)) and @nodes.has(game_path.key(path))
  }

  claim every key, _ in old @nodes { @nodes.has(key) }

  if @find(path) is some(node) {
    obstacle = match node.kind {
      :folder => "a folder"
      :special => "a link or a special file"
      :file | :stored(_) | :twin(_) => "another file"
    }

    fail Conflict { reason: "a file has to go at {path}, but {obstacle} is in its way" }
  }

  var above = ""
  for folder in game_path.folders_above(path) {
    if @node_at(folder) is some(node) {
      if node.kind is not :folder {
        fail Conflict { reason: "{path} needs a folder, but {node.path} is a file" }
      }

      // Where the game has two spellings, a file that comes from one has to go back to that one.
      above = if @folders.has(folder) { "{folder}/" } else { "{node.path}/" }
    } else {
      spelled = @spell(folder, above)

      // allow(slow-guard): It reads one path.
      @put(folder, Node { path: spelled, kind: :folder })
      above = "{spelled}/"
    }
  }

  spelled = @spell(path, above)
  for folder in game_path.folders_above(spelled) {
    if @folders.add(folder) { new_folders.push(folder) }
  }

  // allow(slow-guard): It reads one path.
  @put(path, Node { path: spelled, kind: :stored(slot) })
  spelled
}

// Beside the player's twins, the one spelling that's sure to be free is the one that the pack had.
fn Tree.spell(self, path: Str, above: Str) -> Text {
  @chosen.get(game_path.key(path)) else "{above}{game_path.name(path)}"
}

fn Tree.put(edit self, path: Str, take node: Node) {
  // A new spelling never names another file.
  require node.path == path or game_path.key(node.path) == game_path.key(path)

  key = game_path.key(node.path)
  @nodes[key] = node
}

pub fn Tree.remove(edit self, path: Str) {
  _ = @nodes.swap_remove(game_path.key(path))
  _ = @folders.swap_remove(path)
}

// Returns those of the folders that are still there. One whose spelling is gone may have been
// renamed, so another spelling then stands for it.
pub fn Tree.find_folders(self, folders: [Text]) -> List<Text> {
  folders.filter_map(folder => {
    node = try @nodes.get(game_path.key(folder))
    if node.kind is not :folder { return none }
    if @folders.has(folder) { folder } else { node.path }
  })
}

// Removes those of the folders that hold nothing but each other. Returns them, outermost first.
// Spelling counts here, since the disk may have two folders where `nodes` has one.
pub fn Tree.remove_empty(edit self, folders: [Text]) -> List<Text> {
  readable = folders.filter(folder => not @unreadable.has(game_path.key(folder)))
  candidates = @folders.intersection(Set.of(readable))
  var staying = @folders.difference(candidates).keys()
  for _, node in @nodes {
    if node.kind is not :folder { staying.push(node.path) }
  }

  for key, found in @spellings {
    for node in found {
      if node.kind is not :folder and @chosen.get(key) != node.path { staying.push(node.path) }
    }
  }

  in_use = Set.of(staying.flat_map(path => game_path.folders_above(path)))
  empty = candidates.difference(in_use).keys()
  for folder in empty { @remove(folder) }

  // A folder is still there if any of its spellings is.
  for folder in @folders {
    key = game_path.key(folder)
    if not @nodes.has(key) and not @chosen.has(key) {
      @nodes[key] = Node { path: folder, kind: :folder }
    }
  }

  empty.sorted()
}
