fn with_mods(mods: Str) -> Pack { parse(`{"name": "p", "mods": [` + mods + "]}") }

test "mods keep their order, and are required unless they say otherwise" {
  pack = with_mods(`{"name": "b", "source": "x"}, {"name": "a", "source": "y", "optional": true}`)
  expect pack.mods
    == [Mod { name: "b", source: "x" }, Mod { name: "a", source: "y", optional: true }]
}

test "a mistake in a pack is refused" {
  expect with_mods(
    each(
      `{"name": "a", "source": "x"}, {"name": "a", "source": "y"}`,
      `{"name": "a", "source": "x", "optinal": true}`,
      `{"name": " ", "source": "x"}`,
      `{"name": "a"}`,
      "[",
    )
  ) fails InvalidPack { .. }
}
