fn supplying(paths: [Str]) -> Index {
  Index.new(paths.map(path => Entry { path, action: :supply, location: path }))
}

expect supplying(["a/b", "A/c"]).entries.get(game_path.key("A/B"))?.path == "a/b"
expect supplying(["a", "A"]) fails ModFailure { reason: "it has A twice" }
expect supplying(["A/b", "a"]) fails ModFailure { reason: "it has A as both a file and a folder" }

expect supplying([".MODPACK/x"]) fails ModFailure {
  reason: ".MODPACK/x is reserved for the installer",
}
