// The steps by which `of` is proved, one mod at a time.
part of setup

// What one more mod makes of a path's file.
spec fn is_updated(before: File?, after: File?, mod: Progress, name: Str, key: PathKey) -> Bool {
  entry = mod.index.entries.get(key) else return after == before
  file = after else return false
  was = before?.credit else Credit {}
  now = file.credit
  file.path == (before?.path else entry.path)
    and comes_from(file, mod, key)
    and match entry.action {
      :supply =>
        now.supplier == name and now.patched_by.is_empty() and now.overridden == was.names()
      :patch => now.supplier == was.supplier
        and now.overridden == was.overridden
        and now.patched_by == was.patched_by + [name]
    }
}

spec fn Credit.names(self) -> [Text] {
  if @supplier is some(supplier) {
    @overridden + [supplier] + @patched_by
  } else {
    @overridden + @patched_by
  }
}

proof fn credit_follows(
  before: File?,
  after: File,
  pack: Pack,
  mods: [Progress],
  key: PathKey,
  at: Int,
) {
  require 0 <= at < mods.size and mods.size == pack.mods.size and mods[at].stage is :ready
  require is_updated(before, after, mods[at], pack.mods[at].name, key)
  require if before is some(file) {
    is_credited(file.credit, pack, mods, key, at)
  } else {
    not mods[..at].any(mod => provides(mod, key))
  }

  claim is_credited(after.credit, pack, mods, key, at + 1)

  if before is none { nobody_provides(pack, mods, key, at) }
  last = last_supplier(mods, key, at)
  providers_split(pack, mods, key, last + 1, at)
}

proof fn nobody_provides(pack: Pack, mods: [Progress], key: PathKey, count: Int) {
  require 0 <= count <= mods.size and every at in 0..count { not provides(mods[at], key) }
  claim last_supplier(mods, key, count) == -1 and providers(pack, mods, key, 0, count).is_empty()
}

proof fn providers_split(pack: Pack, mods: [Progress], key: PathKey, middle: Int, to: Int) {
  require 0 <= middle <= to
  claim providers(pack, mods, key, 0, to)
    == providers(pack, mods, key, 0, middle) + providers(pack, mods, key, middle, to)
}

pub proof fn installed_are_ready(pack: Pack, mods: [Progress]) {
  require mods.size <= pack.mods.size
  claim every name: Text {
    names_of(pack, mods, true).has(name)
      == any at in 0..mods.size { mods[at].stage is :ready and pack.mods[at].name == name }
  }

  if mods.size > 0 { installed_are_ready(pack, mods[..mods.size - 1]) }
}
