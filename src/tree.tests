// A path that ends with a slash is a folder, and one that ends with @ is a link.
fn tree_of(paths: [Str]) -> Tree {
  Tree.new(paths.map(path => Node {
    path: path.trim_suffix("/").trim_suffix("@"),
    kind: if path.ends_with("/") {
      :folder
    } else if path.ends_with("@") {
      :special
    } else {
      :file
    },
  }))
}

expect tree_of(["Data/", "Data/Sky"]).find("DATA/sky") == Node { path: "Data/Sky", kind: :file }
expect tree_of(["Data/", "data/", "data/sky"]).find("DATA/SKY")?.path == "data/sky"
expect tree_of(["Data"]).find("data/sky") is none
expect tree_of(["A", "a", "b"]).find("b") is not none
expect tree_of(["A", "a"]).find("a") fails Conflict { reason: "the game has both A and a" }
expect tree_of(["Data@"]).find("data/sky") fails Conflict { .. }

test "a new file takes the spelling of the folders that are there" {
  var tree = tree_of(["Data/"]), made = List<Text>()
  expect tree.add("DATA/Maps/Isle", "1", edit made) == "Data/Maps/Isle"
  expect tree.add("data/MAPS/bay", "2", edit made) == "Data/Maps/bay"
  expect made == ["Data/Maps"]
  expect tree.find("data/maps/isle") == Node { path: "Data/Maps/Isle", kind: :stored("1") }
}

test "a path can't be both a file and a folder" {
  var tree = tree_of(["Data/", "Sky"]), made = List<Text>()
  expect tree.add(each("data", "sky", "sky/blue"), "1", edit made) fails Conflict { .. }
}

test "only folders that hold nothing else are removed" {
  var tree = tree_of(["a/", "a/b/", "c/", "c/d/", "c/d/save", "e/", "e/mine/", "f/"])
  expect tree.remove_empty(["a", "a/b", "c", "c/d", "e", "gone"]) == ["a", "a/b"]
  expect tree.find("a") is none and tree.find("f") is not none
}

test "a folder is found as it was spelled, or else as it has been renamed" {
  tree = tree_of(["A/", "a/", "B/", "c"])
  expect tree.find_folders(["a", "b", "c", "gone"]) == ["a", "B"]
}

test "a folder is in use even if what it holds has a twin elsewhere" {
  var tree = tree_of(["A/", "A/save", "a/", "a/save"])
  expect tree.remove_empty(["a"]).is_empty()
}
