# Reviews

Of the bugs below, two are still open: the first review's bug 2, and the second's bug 4.

## 2027-01-08, at e1d1259
Four bugs, none of them in `needs`. All of this was run through the built program, on a real disk.

### What I tried
- 4,000 random packs with `needs`, piles of patches, broken downloads, delays and several `--jobs`. The
  files, the mods left out and the exit codes all matched a model of my own.
- 4,000 random series of installs and rollbacks, with `--updated`, `--mine`, and a player who edits,
  deletes, recases and links files and folders. No file was lost, and no refusal changed the game. In 51,
  a rollback to an earlier pack differed from before in a name's letter case or in an empty folder.
- Odd names (not UTF-8, newlines, 255 bytes), odd and cut-off JSON, links and pipes, a pack inside the
  game and the reverse, permissions, a second run, lost output, kills, and changes during the downloads.
- Patches to 100 MB and to a million lines, 4,000 patches to one file, and a chain of 4,000 add-ons with
  40,000 patches. None took over 7 seconds.

Not tried: unreadable folders, a full disk, a power cut, two disks, or a disk that ignores letter case.

### Bugs, worst first
1. **After a killed switch and then a game update, `--updated` leaves a game of mixed versions.**
   - Input: a game has f0 to f3999, each holding `v1`. Install a pack that covers them all. Start
     `rollback`, or a second pack's `install`, and kill it with SIGKILL as soon as f0 leaves the game.
     Write `v2` to all 4,000 paths, as a launcher that updates by itself would. Run `rollback --updated`.
   - Right: every file holds `v2`, or the command fails. Rule 9 says that no old version comes back
     once `--updated` has succeeded.
   - Got: exit code 0, with `v1` in the files that had left the game by the kill (5 in one run, 9 in the
     other) and `v2` in the rest. Their `v2` is in .modpack/kept, and the warning says only that each
     "had been changed". Likewise after a killed first install: `install --updated` succeeds, and its
     rollback gives `v1`.
2. **If the game's folder is replaced during the downloads, `install` reports a pack that isn't there.**
   - Input: g/a holds `A`. A mod with `"download_ms": 600` patches it to `B`. During
     `install p --game g`, rename g to old, and make a new g whose a holds `A2`, as an updater that swaps
     in a whole folder does. Pointing a link g at a new version's folder does the same.
   - Right: exit code 1. README.md says that `install` refuses if a file that the pack patches is updated
     during the downloads.
   - Got: exit code 0 and `a  (game), patched by m`, with no warning. g/a holds `A2`, and
     `status --game g` says `no pack is installed`. The pack went into old.
3. **A damaged backup gets a sound mod left out, and the mod is blamed.**
   - Input: a holds `A`. The optional mod fix patches a and adds n, and the later mod top supplies a.
     Install that, empty the backup .modpack/store/1-out-0, and install the same pack again.
   - Right: the install stops. NOTES.md says that trouble in the game's folder stops the install, and
     "never leaves a mod out".
   - Got: exit code 0 and `left out fix: its patch to a was made for another version of the file`. n is
     taken out of the game. Neither that run nor `status` mentions the damage.
4. **A stray file in patches/ fails its mod.**
   - Input: a mod with a good patches/a.patch, and patches/.DS_Store or patches/README.txt beside it.
   - Right: the mod is installed. README.md lists files/PATH, patches/PATH.patch and source.json, and says
     that "anything else in a source is ignored". If the refusal is meant, that sentence is wrong.
   - Got: `patches/.DS_Store isn't a file's name followed by .patch`. A required mod stops the install,
     and an optional one is left out.

### For the owner to decide
README.md or NOTES.md names or allows each of these, and some are already settled. I saw each, and each
could hurt a player.
- **`--updated` can't see an update that a plain install has set aside.** With a pack over a, update a from
  `v1` to `v2`, before a plain `install` or during its downloads. That warns, and exits with 0. `status`
  then marks nothing, and `rollback --updated` leaves `v1` in the game and `v2` in .modpack/kept. During
  the downloads this happens even if the new pack patches a, though README.md's first section and rule 8
  make no such exception.
- **An update with exactly the pack's bytes is destroyed,** as when a game adopts a mod's fix.
  `rollback --updated` puts the old version back, removes an added file, keeps neither and says nothing.
- **An edit that `--mine` doesn't name becomes the game's own.** The real file goes to .modpack/kept.
- **A rollback repeats an old deletion on a newer file.** Delete x, which pack 1 added, install pack 2, and
  make an x of your own. `rollback` takes your x out of the game with no warning, and `rollback --updated`
  then prints `gone x` and moves it to .modpack/kept.
- **An update that renames a folder takes the pack with it.** After Data becomes Content,
  `rollback --updated` prints `gone` lines and `no pack is installed`, but the mods' files are in Content.
- **A game inside another has separate records.** Cover one file from the inner game and then from the
  outer, and roll back in that same order. Both warn and say `no pack is installed`, but the inner mod's
  file is in the game, and the game's own is in .modpack/kept.
- **One missing backup, or a folder that's been moved behind a link, blocks the whole rollback.**
- **A source that changes after its index is installed as a success.** A file that's cut short goes in as it
  is, and a new version's extra file is missed.
- **`needs` can still hold up a patch,** though the ticket says that it shouldn't. If one optional mod's
  patch doesn't fit an add-on's file, a later mod's good patch to it waits for the add-on's base: 2 seconds
  in my run, and none without `needs`. The install also waits out the download of an add-on that has
  already been left out, with no time limit.
- **A mod can still pass for the game in the report,** by the name `(game), patched by x`, or by `(game)`
  with a zero-width space inside.
- **Turkish letter case isn't folded.** A mod's ışık goes in beside the game's IŞIK, and doesn't cover it.

## 2027-01-08, second review, at a0077c8
Five more bugs. Each needs a kill, a failing disk or an unreadable file. The code is the same as in the
review above, so its four bugs still stand.

### What I tried
All of it went through the built program. `strace -f -e inject=…` made the faults and the kills, and
`setpriv --bounding-set=-dac_override,-dac_read_search` made permissions count for root.
- About 4,500 runs of eight kinds of install and rollback, with a disk error at each file call in turn, and
  a full disk, SIGKILL or SIGTERM at each write, move or sync. Each was followed by `status` and all the
  remaining rollbacks. That found only bug 4.
- About 850 runs with a second kill during the recovery, a move that's refused as if between two disks, or
  a kill on a disk that has to move by linking. Each left one whole setup. Three kept a file twice.
- Renames, edits and deletions between a kill and the next command, which found bugs 1 to 3.
- Unreadable and read-only files and folders, hard links, a path of over 4,096 bytes, huge numbers in JSON,
  `nohup`, and 680 installs and rollbacks while other files came and went in the game.
- A patch to a 4 GB file (31 seconds and 12 GB of memory), two mods of 40,000 patches each (15 seconds),
  `--jobs 4000`, and `make-patch` on shuffled lines, repetitive lines, random bytes and every character.

Not tried: a power cut, or a disk that ignores letter case. The full disk and the second disk were only
injected errors.

### Bugs, worst first
"Kill it at move N" means running it under `strace -f -e inject=renameat2:signal=KILL:when=N`.

1. **After a killed install, a change of letter case leaves half the pack in the game for good.**
   - Input: the game has Data/a, Data/b and Data/u. A mod supplies Data/a, Data/b, Data/n and Data/z. Kill
     `install` at move 6. Rename Data to data, and run `status`.
   - Right: the plain game in one folder, or a refusal. Rule 5 makes those the same paths, and rules 3 and 11
     forbid a mix. Without the kill, a rollback after the same rename is right.
   - Got: exit code 0, `the previous setup is back` and `no pack is installed`. But data still has the mod's
     a, b and n, and the game's a and b are in a new folder, Data. .modpack is gone, so there's nothing to
     roll back, and installing again fails with `the game has both Data/a and data/a`.
2. **After a kill, one missing stored file leaves other files wrong, and the recovery reports success.**
   - Input: the game has a and b. A mod supplies a, b, n and z. Kill `install` at move 6. Delete
     .modpack/store/1-out-0, which is a's backup, as a virus scanner might. Run `status`.
   - Right: the missing backup is named, as it is without a kill, and the mod's files aren't passed off as
     the plain game (rules 3, 6 and 11).
   - Got: exit code 0, `the previous setup is back` and `no pack is installed`. The mod's a and n are still
     in the game, with no record of them, and nothing says that the game's a is lost. The only warning is
     that b `had been changed`, which it hadn't.
   - Likewise, install a mod with a, b and n, kill `rollback` at move 5, and delete 2-out-2, which is only
     the mod's n. The next `rollback` moves the game's own intact a to .modpack/kept as `changed`, puts the
     mod's a back, and then refuses because a's backup is missing.
3. **After a killed rollback, an update that deletes a file leaves the pack stuck in the game.**
   - Input: the game has a and b, and an installed pack covers both. Kill `rollback` at move 4, when the
     game's a is back. Delete a, as an update would. Run `rollback --updated`.
   - Right: `gone a` and the plain game, as without the kill. Rule 11 covers "what a rollback would do".
   - Got: the pack's a and b go back in, and it exits with 1 and `the installer's records are damaged`.
     `rollback` and `install --updated` then fail too, while `status` marks nothing. Deleting a a second
     time lets `rollback --updated` through, but nothing says so.
4. **A switch can exit with 1 though it's done, so trying again rolls back two packs.**
   - Input: install pack p and then pack q, each of which covers a. Run `rollback` on a disk whose syncs
     all fail from the moment that the new state.json is in place. For me that was
     `-e inject=fsync:error=ENOSPC:when=11+`, but the number can vary, so try 8 to 21.
   - Right: exit code 0 with p in the game, or 1 with q, or else a message that it may be done. README.md
     gives 1 for a failure, and says of `--updated` that "if the command fails, nothing is taken or dropped".
   - Got: exit code 1, `the disk is full` and the advice to run `status`, as when an earlier sync fails and q
     comes back. But this time p stays. A second `rollback` removes p as well. `install --updated` and
     `rollback --updated` also exit with 1 there, having taken the update and dropped every earlier setup.
5. **With an unreadable game file, the order of downloads decides whether a pack is installed.**
   - Input: the game's a has mode 000. The optional mod base breaks off, the optional addon needs base and
     patches a, and a third mod adds n. Give `"download_ms": 400` to addon, and in another run to base.
   - Right: the same result both times. SPEC.md says that the installed files never depend on download order.
   - Got: with addon slow, exit code 0 and n is installed. With base slow, exit code 1,
     `"g/a": access is denied`, and nothing is installed. It happens without `needs` too, if the mod has
     another patch that doesn't fit.

### For the owner to decide
README.md or NOTES.md allows most of these. I saw each, and each could hurt a player.
- **A rollback can cover an update with an old patch's result, and nothing warns of it.** Pack 1 patches a,
  and pack 2 leaves it alone. With pack 2 in, update a. `status` marks nothing, and a plain `rollback` puts
  the patched old version over the new one, with exit code 0.
- **An update that changes a name's letter case isn't seen.** With a pack over a, the update writes A.
  `status` marks nothing, and `rollback --updated` puts the old a beside the new A, despite rules 5 and 9.
- **A full disk blocks `rollback`,** which has to write its journal first, though it would free the room.
- **A download isn't checked again before it goes in.** A patch's result that was emptied in .modpack/store
  during the other downloads was installed, with exit code 0. Only a later `status` marks it.
- **A program or script that a mod adds isn't executable,** even if it is in the source.
- **A backup loses its folder's privacy.** A file with mode 644 in a folder with mode 700 goes to
  .modpack/store, which has mode 755.
- **Clutter in .modpack can block every command.** One case is a stray folder with a file in it, such as a
  NAS's @eaDir, in .modpack/store. Another is a link or a locked folder at .modpack/kept, once there's a file
  to keep. The message does name it.
- **Two optional mods can stop the whole install,** if one has the file Docs and the other docs/x.
