# Reviews

## 2027-01-08, at e1d1259
Four bugs, none of them in `needs`. All of this was run through the built program, on a real disk.

### What I tried
- 4,000 random packs with `needs`, piles of patches, broken downloads, delays and several `--jobs`. The
  files, the mods left out and the exit codes all matched a model of my own.
- 4,000 random series of installs and rollbacks, with `--updated`, `--mine`, and a player who edits,
  deletes, recases and links files and folders. No file was lost, and no refusal changed the game. In 51,
  a rollback to an earlier pack differed from before in a name's letter case or in an empty folder.
- Odd names (not UTF-8, newlines, 255 bytes), odd and cut-off JSON, links and pipes, a pack inside the
  game and the reverse, permissions, a second run, lost output, kills, and changes during the downloads.
- Patches to 100 MB and to a million lines, 4,000 patches to one file, and a chain of 4,000 add-ons with
  40,000 patches. None took over 7 seconds.

Not tried: unreadable folders, a full disk, a power cut, two disks, or a disk that ignores letter case.

### Bugs, worst first
1. **After a killed switch and then a game update, `--updated` leaves a game of mixed versions.**
   - Input: a game has f0 to f3999, each holding `v1`. Install a pack that covers them all. Start
     `rollback`, or a second pack's `install`, and kill it with SIGKILL as soon as f0 leaves the game.
     Write `v2` to all 4,000 paths, as a launcher that updates by itself would. Run `rollback --updated`.
   - Right: every file holds `v2`, or the command fails. Rule 9 says that no old version comes back
     once `--updated` has succeeded.
   - Got: exit code 0, with `v1` in the files that had left the game by the kill (5 in one run, 9 in the
     other) and `v2` in the rest. Their `v2` is in .modpack/kept, and the warning says only that each
     "had been changed". Likewise after a killed first install: `install --updated` succeeds, and its
     rollback gives `v1`.
2. **If the game's folder is replaced during the downloads, `install` reports a pack that isn't there.**
   - Input: g/a holds `A`. A mod with `"download_ms": 600` patches it to `B`. During
     `install p --game g`, rename g to old, and make a new g whose a holds `A2`, as an updater that swaps
     in a whole folder does. Pointing a link g at a new version's folder does the same.
   - Right: exit code 1. README.md says that `install` refuses if a file that the pack patches is updated
     during the downloads.
   - Got: exit code 0 and `a  (game), patched by m`, with no warning. g/a holds `A2`, and
     `status --game g` says `no pack is installed`. The pack went into old.
3. **A damaged backup gets a sound mod left out, and the mod is blamed.**
   - Input: a holds `A`. The optional mod fix patches a and adds n, and the later mod top supplies a.
     Install that, empty the backup .modpack/store/1-out-0, and install the same pack again.
   - Right: the install stops. NOTES.md says that trouble in the game's folder stops the install, and
     "never leaves a mod out".
   - Got: exit code 0 and `left out fix: its patch to a was made for another version of the file`. n is
     taken out of the game. Neither that run nor `status` mentions the damage.
4. **A stray file in patches/ fails its mod.**
   - Input: a mod with a good patches/a.patch, and patches/.DS_Store or patches/README.txt beside it.
   - Right: the mod is installed. README.md lists files/PATH, patches/PATH.patch and source.json, and says
     that "anything else in a source is ignored". If the refusal is meant, that sentence is wrong.
   - Got: `patches/.DS_Store isn't a file's name followed by .patch`. A required mod stops the install,
     and an optional one is left out.

### For the owner to decide
README.md or NOTES.md names or allows each of these, and some are already settled. I saw each, and each
could hurt a player.
- **`--updated` can't see an update that a plain install has set aside.** With a pack over a, update a from
  `v1` to `v2`, before a plain `install` or during its downloads. That warns, and exits with 0. `status`
  then marks nothing, and `rollback --updated` leaves `v1` in the game and `v2` in .modpack/kept. During
  the downloads this happens even if the new pack patches a, though README.md's first section and rule 8
  make no such exception.
- **An update with exactly the pack's bytes is destroyed,** as when a game adopts a mod's fix.
  `rollback --updated` puts the old version back, removes an added file, keeps neither and says nothing.
- **An edit that `--mine` doesn't name becomes the game's own.** The real file goes to .modpack/kept.
- **A rollback repeats an old deletion on a newer file.** Delete x, which pack 1 added, install pack 2, and
  make an x of your own. `rollback` takes your x out of the game with no warning, and `rollback --updated`
  then prints `gone x` and moves it to .modpack/kept.
- **An update that renames a folder takes the pack with it.** After Data becomes Content,
  `rollback --updated` prints `gone` lines and `no pack is installed`, but the mods' files are in Content.
- **A game inside another has separate records.** Cover one file from the inner game and then from the
  outer, and roll back in that same order. Both warn and say `no pack is installed`, but the inner mod's
  file is in the game, and the game's own is in .modpack/kept.
- **One missing backup, or a folder that's been moved behind a link, blocks the whole rollback.**
- **A source that changes after its index is installed as a success.** A file that's cut short goes in as it
  is, and a new version's extra file is missed.
- **`needs` can still hold up a patch,** though the ticket says that it shouldn't. If one optional mod's
  patch doesn't fit an add-on's file, a later mod's good patch to it waits for the add-on's base: 2 seconds
  in my run, and none without `needs`. The install also waits out the download of an add-on that has
  already been left out, with no time limit.
- **A mod can still pass for the game in the report,** by the name `(game), patched by x`, or by `(game)`
  with a zero-width space inside.
- **Turkish letter case isn't folded.** A mod's ışık goes in beside the game's IŞIK, and doesn't cover it.
