# Notes

There are no open questions about the spec.

## Rules that must always hold
README.md's known limits say where the program falls short of these.

1. The files that I get depend only on the pack's order and on which mods succeeded, never on which
   download finished first. Nor does which mods are left out.
2. A patch is applied only to the content that it expects.
3. Whatever fails, even by a kill, I get the whole result or everything as before, including what a
   rollback would do. A mod that fails leaves none of its files.
4. Rolling back gives me every overwritten file byte for byte, removes every added one and loses none
   of mine, or else it doesn't exit with 0. What `--updated` took as the update's is the game's own.
5. Paths that differ only in letter case are one file.
6. The report names the mod that really supplied each file.
7. A pack from a stranger can't read outside its own folder, write outside my game or touch my backups.
8. A patch's result never covers a game file that changed during the downloads. Without `--updated`,
   that leaves out the installed pack's files.
9. Once `--updated` has succeeded, no install or rollback brings back the old version of an updated
   file, or a patch's result made from it.
10. No version of a file, the game's or mine, is destroyed, even after a kill.
11. Whatever changes between a kill and the next command, that command leaves one whole setup or says
    that it couldn't.
12. No mod is ever installed without every mod that it needs.
13. Trouble in my game's folder is never blamed on a mod, and download order never decides whether it
    stops an install. The promise about order doesn't reach an update during the downloads, or a nearly
    full disk.

## Other rules

### Packs and mods
- A pack.json is refused if a mod is named (game), in any letter case and with any spaces around it.
  One that's refused for its `needs` gets the first wrong name, with the mod that lists it.
- A mod's `source` is spelled exactly as its folder is, with no ./ before it or slash after it.
- A mod fails for any of these faults, and if it has several, any one may be reported:
  - Its source is missing, malformed or unreadable, or breaks off.
  - It has a path in any .modpack, however deep, or two entries for one path, such as a file and a patch.
  - A patch of its is damaged, has no file or finds other content. That goes even if a later mod would
    have replaced the file, so a mod's fate never depends on the mods after it.
  - "PATH doesn't fit the game": in any spelling, the path is a folder, is below a file, or is at or
    behind a link, a pipe or a device. That's judged by the plain game, as it was before the downloads.
- Empty folders in a mod are ignored. So is a file in patches/ that's named just .patch, ..patch or
  ...patch, since that names no file.
- An add-on fails as soon as a mod that it needs is left out. Its index is still fetched, and a download
  that has begun runs to its end, but no more of its work is started.
- A patch that doesn't fit an undecided add-on's file leaves its own mod undecided, and patches that
  depend on that mod wait.

### Names, folders and permissions
- A path keeps the game's spelling, or else takes that of the first mod that succeeded and has it.
  An accented letter is the same whether it's written as one character or two, so ᾳ is αι.
- If the game has two files that differ only in case, a patch to them fails its mod, and a switch that
  would move either is refused, with or without `--updated`. But for `rollback` and `status`, the one with
  exactly the installed spelling is the pack's, and the others are the player's and are left alone. That
  goes for a folder or a link too. A file of the previous pack that returns there takes that same spelling.
- A file takes the permissions of the game's own that it covers. An added file gets the usual ones.
- A folder that a pack added stays if the player has put something in it.
- An unreadable folder stops a command only if a path that it needs is inside, in any letter case.
  Every command needs the installed pack's paths, and a rollback without `--updated` the previous
  pack's too. An install needs every path in a mod's index, even if that mod would have gone on to fail.

### Installing
- Installing the setup that's already there, intact, changes nothing and adds no step to roll back,
  unless `--updated` is given. It's still the same setup if a path's letter case differs, or a mod is
  left out for another reason.
- An update during the downloads refuses the install if a game file that a successful mod patched has
  changed or gone, even if a later mod replaces it, or if a file has appeared at a path that the pack
  adds, in any letter case. Otherwise the switch is planned for the game as it is by then.
- A patch that runs after such an update finds other content and fails its mod, so timing can decide
  whether the install is refused. It decides who's left out only if the update is taken back in time.
- Saving the same bytes again isn't a change, once the index of a mod that patches the file has
  arrived. Until then, the file is judged by its size, time and identity.
- Trouble in the game's folder stops the install. That's a full disk, a download that's damaged there, or
  a file of the game's or its backup that a patch needs, and that's damaged, missing or unreadable. A patch
  needs it if its mod was downloaded, has every mod that it needs, and no earlier mod that succeeded has
  that path. That goes even if another of the mod's patches doesn't fit.
- A second pack is worked out against the plain game, which is the game without the installed pack.
- A second run on the same game is refused, and doesn't wait.
- Ctrl-C stops the downloads, but a switch that has begun is finished.

### Changed files and backups
- Without `--updated`, a changed or deleted installed file stays with its pack. An install sets it aside
  with a warning, and works from the backup. A rollback to that pack brings it back as it was left, and
  the report marks it. A rollback of that pack restores the backup, and moves the changed file to
  .modpack/kept.
- An earlier pack's stored files count as backups, as the player left them, until that pack is rolled
  back or dropped. The last rollback removes .modpack, unless something was kept.
- A backup that has been changed or damaged still goes back, with a warning that names it, and one of the
  game's then counts as the game's own. If any is missing, or something is in its way, the switch is
  refused, and every missing one is named.
- A rollback's refusal for an outdated patch goes even for a copy that the player had changed or deleted.
- If the records don't account for a file that was taken out of the game, every command is refused and
  that file stays in .modpack/store.

### After a kill
- A missing file counts as deleted if the other files show that it was in the game at the kill. If they
  don't, it may have been lost, and `--updated` doesn't get past the refusal.
- A backup that had gone back, and was then overwritten or deleted, is missing. So the next switch that
  needs it is refused, and says to use `--updated`.
- A file or a folder whose letter case has changed is the same one, and keeps its new spelling. A second
  spelling that was there before the switch is left alone.
- If a path of the switch is behind a link or in an unreadable folder, every command is refused until
  that's put right.

### With `--updated`
- Whatever the update left at a path, even a folder, a link or nothing, becomes the plain game's own, as
  it's spelled and with its permissions. So do the folders that it's in, even if a pack added them.
- An installed file that's behind a link refuses the command, as it does any switch, though `status`
  marks it. Taking it as the update's could leave the pack in the game with exit code 0, against rule 4.
- At a path that `--mine` names, the plain game stays as it was. A folder that the player put there is
  left alone, and refuses the command if it's in a backup's way.
- Every `--mine` path that isn't an installed pack's is named, with exit code 1. With no pack installed,
  `--updated` alone makes no difference.
- The installed setup and all earlier ones are dropped even if nothing is marked, or the setup stays
  the same. Any file of theirs that isn't as it was installed goes to .modpack/kept.
- A backup that the update supersedes isn't kept if the new file has the same bytes. That backup, or a
  dropped setup's file, may be missing, damaged or unreadable.
- Files are moved to .modpack/kept once the switch counts. After a kill, the next command does that,
  and names them.
- A refused install names each installed file that changed during the downloads. Files are compared by
  their bytes, so a change that's taken back in time doesn't count.
- The `gone` and `updated` lines come in the order and spelling of the old pack's report, and only from
  the command that took them, if it succeeds.
