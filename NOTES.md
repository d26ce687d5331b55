# Notes

## Open questions about the spec
- **Should an install exit with 4 too?** A second pack can uncover a damaged backup. That goes back
  with the warning and exit code 0, and from then on counts as the game's own file.
- **What about an update during the downloads, to a file of the installed pack?** Taken as an update
  made while a pack is installed, since the patch was applied to the backup, which hasn't changed. So
  the update is set aside with a warning, and the new pack's patched file takes its place.
- **Should a patch that runs after an update refuse the install?** Today it finds other content and
  fails its mod, where an earlier run would have led to a refusal. So timing can decide whether that
  install is refused. It decides who's left out only if the update is taken back during the downloads.

## Rules that must always hold
1. The files that I get depend only on the pack's order and on which mods succeeded, never on which
   download finished first. Nor does which mods are left out.
2. A patch is applied only to the content that it expects.
3. I get the whole pack or my previous setup, never a mix, whatever fails. A mod that fails leaves
   none of its files.
4. Rolling back gives me every overwritten file byte for byte, removes every added one and loses none
   of mine, or else it doesn't exit with 0.
5. Paths that differ only in letter case are one file.
6. The report names the mod that really supplied each file.
7. A pack from a stranger can't read outside its own folder, write outside my game or touch my backups.
8. A patch's result never covers a game file that changed during the downloads.

## Other rules
- A later mod wins over an earlier one.
- A patch that finds other content fails its whole mod, even if a later mod would have replaced that
  file. So a mod's fate never depends on the mods after it.
- A second pack is worked out against the plain game, and replaces the first. A rollback brings that back.
- A source is a folder, with no checksums or time limit. A file that's cut short there is installed as it is.
- A mod fails if its source is missing, malformed, unreadable or breaks off, or if a patch of its is
  damaged, has no file or finds other content. If it has several faults, any one may be reported.
- A mod also fails if it has a link, a path in any .modpack, however deep, or two entries for one
  path, such as a file and a patch. Empty folders in a mod are ignored.
- A pack.json is refused if a mod is named (game), in any letter case and with any spaces around it.
- A mod's `source` is spelled exactly as its folder is, with no ./ before it or slash after it.
- Once the downloads end, the install is refused if a game file that a successful mod patched has
  changed or gone, even if a later mod replaces it, or if a file has appeared at a path that the pack
  adds, in any letter case. Otherwise the switch is planned for the game as it is by then.
- Saving the same bytes again isn't a change, once the index of a mod that patches the file has
  arrived. Until then, the file is judged by its size, time and identity.
- Trouble in the game's folder, such as a full disk, stops the install. It never leaves a mod out.
- A mod fails with "PATH doesn't fit the game" if a file or a patch of its is where the plain game has
  a folder, is below a file, or is at or behind a link, a pipe or a device, in any spelling. The plain
  game is the game without the installed pack, as it was before the downloads.
- If two mods that succeeded need one path as both a file and a folder, the whole pack is refused and
  both are named, even if they're optional.
- A path keeps the game's spelling, or else takes that of the first mod that succeeded and has it.
  An accented letter is the same whether it's written as one character or two. So ᾳ is αι, but
  ß isn't ss.
- If the game has two files that differ only in case, a patch to them fails its mod, and a switch
  that would move either is refused. But for `rollback` and `status`, the one with exactly the
  installed spelling is the pack's, and the others are the player's and are left alone. That goes for
  a folder or a link too. A file of the previous pack that returns there takes that same spelling.
- A file takes the permissions of the game's own that it covers. An added file gets the usual ones.
- Installing the setup that's already there, intact, changes nothing and adds no step to roll back.
  It's still the same setup if a path's letter case differs, or a mod is left out for another reason.
- Every earlier pack's files stay in .modpack until that pack is rolled back. The last rollback
  removes that folder, unless something was kept.
- If the player or an update changes an installed file, `status` marks it. A rollback still restores
  the backup, and moves the changed file to .modpack/kept. A new install sets it aside with the
  previous pack, and works from the backup. So roll back before updating the game.
- A pack that a rollback brings back is as the player left it, and the report marks what they changed.
- A folder that a pack added stays if the player has put something in it.
- A rollback is refused if a backup is missing, or something else is in a restored file's way. Every
  missing backup is named.
- A backup that has been changed or damaged still goes back, with a warning that names the file. The
  previous pack's stored files count as backups, as the player left them. One that an earlier version
  stored without a digest can't be checked.
- If the records are damaged, or don't account for a file that was taken out of the game, every command
  is refused and that file stays in .modpack/store.
- A second run on the same game is refused, and doesn't wait. The game itself isn't locked out, so it
  shouldn't be running or updating during a switch.
- Ctrl-C stops the downloads, but a switch that has begun is finished.
- A file that's patched is held in memory, about three times over.
  Each patch's result takes up room on the disk until the install ends.
- The whole game has to be on one disk, and the files that a switch moves have to be readable.
- An unreadable folder stops a command only if a path that it needs is inside, in any letter case.
  Every command needs the installed pack's paths, and a rollback the previous pack's too. An install
  needs every path in a mod's index, even if that mod would have gone on to fail.
