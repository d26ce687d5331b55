# Notes

## Open questions about the spec
- **Should a plain rollback also be refused where the installed pack covers the path?** Say that pack 1
  patches a file, pack 2 supplies it and pack 3 leaves it alone. If it's updated under pack 3, two
  rollbacks put pack 1's patched old version over the update. The ticket refuses only where the installed
  pack doesn't cover the path, so for now this one succeeds, with a warning.
- **How far does rule 13 reach?** An update during the downloads isn't counted as trouble, so its timing
  still matters, as described below. And a disk that's nearly full may fill in one order of downloads but
  not in another, since an add-on that's already left out isn't downloaded.

## Rules that must always hold
1. The files that I get depend only on the pack's order and on which mods succeeded, never on which
   download finished first. Nor does which mods are left out.
2. A patch is applied only to the content that it expects.
3. I get the whole pack or my previous setup, never a mix, whatever fails. A mod that fails leaves
   none of its files.
4. Rolling back gives me every overwritten file byte for byte, removes every added one and loses none
   of mine, or else it doesn't exit with 0. What `--updated` took as the update's is the game's own.
5. Paths that differ only in letter case are one file.
6. The report names the mod that really supplied each file.
7. A pack from a stranger can't read outside its own folder, write outside my game or touch my backups.
8. A patch's result never covers a game file that changed during the downloads. But without `--updated`,
   an installed file that changes then is set aside with a warning, like one that changed before.
9. Once `--updated` has succeeded, no install or rollback brings back the old version of an updated
   file, or a patch's result made from it.
10. No version of a file, the game's or mine, is destroyed.
11. Whatever fails, even by a kill, I get the whole result or everything as before, including what a
    rollback would do. Whatever changes between a kill and the next command, that command leaves one
    whole setup or says that it couldn't, and destroys no file.
12. No mod is ever installed without every mod that it needs.
13. Trouble in my game's folder is never blamed on a mod, and download order never decides whether it
    stops an install.

## Other rules
- A later mod wins over an earlier one.
- A patch that finds other content fails its whole mod, even if a later mod would have replaced that
  file. So a mod's fate never depends on the mods after it.
- A second pack is worked out against the plain game, and replaces the first. A rollback brings that back.
- A source is a folder, with no checksums or time limit. A file that's cut short there is installed as it is.
- A mod fails if its source is missing, malformed, unreadable or breaks off, or if a patch of its is
  damaged, has no file or finds other content. If it has several faults, any one may be reported.
- A mod also fails if it has a link, a path in any .modpack, however deep, or two entries for one
  path, such as a file and a patch. Empty folders in a mod are ignored. So is a file in patches/ that's
  named just .patch, ..patch or ...patch, since that names no file.
- A pack.json is refused if a mod is named (game), in any letter case and with any spaces around it.
- A pack.json is refused if a name in `needs` isn't exactly an earlier mod's. The first such name is
  given, with the mod that lists it.
- A mod fails as soon as one that it needs is left out, and so on down a chain. Its index is still
  fetched, and a download that has begun runs to its end, but no more of its work is started.
- No download or patch waits for a mod because it's needed. A patch to the file of an add-on that may
  yet be left out is tried at once, but by rules 1 and 3 the outcome counts only when its file is
  certain. If that turns out to be another file, the patch is judged by that one. So a patch that
  doesn't fit the add-on's file leaves its mod undecided until then, and patches that depend on that
  mod wait, as they do for any undecided mod.
- A mod's `source` is spelled exactly as its folder is, with no ./ before it or slash after it.
- Once the downloads end, the install is refused if a game file that a successful mod patched has
  changed or gone, even if a later mod replaces it, or if a file has appeared at a path that the pack
  adds, in any letter case. Otherwise the switch is planned for the game as it is by then.
- A patch that runs after such an update finds other content and fails its mod, so timing can decide
  whether the install is refused. It decides who's left out only if the update is taken back in time.
- Saving the same bytes again isn't a change, once the index of a mod that patches the file has
  arrived. Until then, the file is judged by its size, time and identity.
- Trouble in the game's folder, such as a full disk or a download that's damaged there, stops the install.
- So does a file of the game's, or its backup, that's damaged, missing or unreadable, if a patch needs it.
  A patch does if its mod was downloaded, has every mod that it needs, and no earlier mod that succeeded
  has that path. That goes even if another of the mod's patches doesn't fit.
- A mod fails with "PATH doesn't fit the game" if a file or a patch of its is where the plain game has
  a folder, is below a file, or is at or behind a link, a pipe or a device, in any spelling. The plain
  game is the game without the installed pack, as it was before the downloads.
- If two mods that succeeded need one path as both a file and a folder, the whole pack is refused and
  both are named, even if they're optional.
- A path keeps the game's spelling, or else takes that of the first mod that succeeded and has it.
  An accented letter is the same whether it's written as one character or two. So ᾳ is αι, but
  ß isn't ss.
- If the game has two files that differ only in case, a patch to them fails its mod, and a switch
  that would move either is refused. But for `rollback` and `status`, the one with exactly the
  installed spelling is the pack's, and the others are the player's and are left alone. That goes for
  a folder or a link too. A file of the previous pack that returns there takes that same spelling.
- A file takes the permissions of the game's own that it covers. An added file gets the usual ones.
- Installing the setup that's already there, intact, changes nothing and adds no step to roll back,
  unless `--updated` is given. It's still the same setup if a path's letter case differs, or a mod is
  left out for another reason.
- Every earlier pack's files stay in .modpack until that pack is rolled back or dropped. The last
  rollback removes that folder, unless something was kept.
- If the player or an update changes an installed file, `status` marks it. Without `--updated`, a
  rollback still restores the backup, and moves the changed file to .modpack/kept. A new install sets
  it aside with the previous pack, and works from the backup.
- A pack that a rollback brings back is as the player left it, and the report marks what they changed.
- A plain rollback is refused if the returning pack has a patched copy of one of the game's files, the
  installed pack doesn't cover that path, and the game's file has other bytes or is gone. That goes even
  for a copy that the player had changed or deleted. One that an earlier version installed isn't checked.
- A folder that a pack added stays if the player has put something in it.
- A rollback is refused if a backup is missing, or something else is in a restored file's way. Every
  missing backup is named.
- A backup that has been changed or damaged still goes back, with a warning that names the file. The
  previous pack's stored files count as backups, as the player left them. One that an earlier version
  stored without a digest can't be checked. An install that puts one back exits with 4, as a rollback
  does, and the file then counts as the game's own.
- If the records are damaged, or don't account for a file that was taken out of the game, every command
  is refused and that file stays in .modpack/store.
- A second run on the same game is refused, and doesn't wait. The game itself isn't locked out, so it
  shouldn't be running or updating during a switch.
- Ctrl-C stops the downloads, but a switch that has begun is finished.
- A file that's patched is held in memory, about three times over.
  Each patch's result takes up room on the disk until the install ends.
- The whole game has to be on one disk, and the files that a switch moves have to be readable.
- An unreadable folder stops a command only if a path that it needs is inside, in any letter case.
  Every command needs the installed pack's paths, and a rollback without `--updated` the previous
  pack's too. An install needs every path in a mod's index, even if that mod would have gone on to fail.

### After a kill
- A file that's been deleted from the game stays deleted, if the other files show that it was in the
  game at the kill. If they don't, it may have been lost from .modpack/store. Every command is then
  refused, even with `--updated`.
- An earlier version's journal is undone in the same way, but damage to what it took out goes unseen.
- A backup that had gone back, and was then overwritten or deleted, is missing. So the next switch that
  needs it is refused, and says to use `--updated`.
- A file or a folder whose letter case has changed is the same one, and keeps its new spelling. A second
  spelling that was there before the switch is left alone.
- If a path of the switch is behind a link or in an unreadable folder, every command is refused until
  that's put right.

### With `--updated`
- Each installed file that `status` would mark is the update's, unless `--mine` names it. Whatever is at
  its path, even a folder, a link or nothing, becomes the plain game's own, as it's spelled and with its
  permissions. So do the folders that it's in, even if a pack added them.
- An installed file that's behind a link refuses the command, as it does any switch, though `status`
  marks it. Taking it as the update's could leave the pack in the game with exit code 0, against rule 4.
- With no pack installed, `--mine` is an error with exit code 1, and `--updated` alone makes no difference.
- At a path that `--mine` names, the plain game stays as it was, and the player's file goes to
  .modpack/kept. A folder that they put there is left alone, and refuses the command if it's in a
  backup's way. Every `--mine` path that isn't the installed pack's is named.
- Two spellings of an installed path refuse an install. A rollback judges the installed spelling alone.
- The installed setup and all earlier ones are dropped, even if nothing is marked or the setup stays
  the same. Any file of theirs that isn't as it was installed goes to .modpack/kept.
- A backup that the update supersedes goes to .modpack/kept, unless the new file has the same bytes.
  That backup, or a dropped setup's file, may be missing, damaged or unreadable.
- Files are moved to .modpack/kept once the switch counts. After a kill, the next command does that,
  and names them.
- An install is refused if any installed file is different after the downloads, and names each one.
  Files are compared by their bytes, so a change that's taken back in time doesn't count.
- The `gone` and `updated` lines come in the order and spelling of the old pack's report, and only from
  the command that took them, if it succeeds.
