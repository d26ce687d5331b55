import ./scene

fn with_mods(mods: Str) -> Pack { parse(`{"name": "p", "mods": [` + mods + "]}") }

test "mods keep their order, and are required unless they say otherwise" {
  pack = with_mods(`{"name": "b", "source": "x"}, {"name": "a", "source": "y", "optional": true}`)
  expect pack.mods
    == [Mod { name: "b", source: "x" }, Mod { name: "a", source: "y", optional: true }]
}

test "a mistake in a pack is refused" {
  expect with_mods(
    each(
      `{"name": "a", "source": "x"}, {"name": "a", "source": "y"}`,
      `{"name": "a", "source": "x", "optinal": true}`,
      `{"name": " ", "source": "x"}`,
      `{"name": "a"}`,
      `{"name": "a", "source": "x"}, {"name": "b", "source": "y", "needs": "a"}`,
      "[",
    )
  ) fails InvalidPack { .. }
}

fn with_needs(needs: [Text]) -> Pack {
  mods: List<Mod> = [
    Mod { name: "carts", source: "x" },
    Mod { name: "snow", source: "x" },
    Mod { name: "sleds", source: "x", needs },
    Mod { name: "huskies", source: "x" },
  ]

  parse(json.encode(Pack { name: "p", mods }))
}

test "a mod may need any earlier mods, or none, and may repeat a name" {
  needs: List<Text> = each([], ["snow"], ["snow", "carts", "snow"])
  expect with_needs(needs).mods[2].needs == needs
}

test "a mod can't need itself, a later mod, or a name that the pack doesn't spell so" {
  name: Text = each("sleds", "huskies", "rain", "SNOW", "snow ", "", "(game)")
  expect with_needs(["carts", name]) fails InvalidPack {
    reason: "sleds needs {name}, which isn't an earlier mod",
  }
}

table Space | text: Str {
  plain     | " "
  tab       | "\t"
  no_break  | "\u{a0}"
  wide      | "\u{3000}"
}

fn with_name(name: Str) -> Pack {
  parse(json.encode(Pack { name: "p", mods: [Mod { name, source: "x", optional: true }] }))
}

test "no letter case or spaces let a mod pass for the game, but other names may resemble it" (
  capitals: u32,
  spaces: [List<Space>; 2],
) {
  padding = spaces.map(side => side.map(space => space.text).join(""))
  for word in ["(game)", "game", "(game) 2", "my (game)", "( game )"] {
    name = padding[0] + scene.recase(word, capitals) + padding[1]
    if word == "(game)" {
      expect with_name(name) fails InvalidPack { .. }
    } else {
      expect with_name(name).mods[0].name == name
    }
  }
}
