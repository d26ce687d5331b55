# modpack

Installs a pack of game mods. It fetches the mods at the same time, works out which one supplies each
file, applies their patches, and then switches the whole pack in or leaves the game as it was.

`stet build` writes the program to tmp/main. To try it on a copy of the demo's game:

    cp -r demo/game tmp/game
    tmp/main install demo/winter --game tmp/game
    tmp/main status --game tmp/game
    tmp/main rollback --game tmp/game

`install` and `status` both print who supplied every file:

    Deep Winter: 3 of 4 mods, 4 files
    left out aurora: the download broke off
    Data/Sky.txt      snow, patched by blizzard
    Data/Trees.txt    tall-pines (wins over snow)
    Maps/Glacier.txt  snow
    Settings.ini      (game), patched by snow, blizzard

With `--verbose`, `install` shows the work as it happens. In the demo, blizzard's patch to the sky
waits until aurora has failed, but not for the slow tall-pines. `--jobs N` sets how many fetches run
at once, which is 8 by default.

A second pack takes the place of the first, and each `rollback` goes one setup back. Backups are in
the game's .modpack folder. **After a crash or a power cut, run `status` before you play:** every
command on a game begins by undoing a switch that didn't finish.

The exit code is 0 if the work is done, even with optional mods left out, 1 if it failed, 2 for a
wrong command line, and 3 if it's done but its output was lost.

## Making a pack
A pack is a folder with a pack.json, like [the demo's](demo/winter/pack.json). It lists the mods in
priority order, and **a later mod wins**. Each has a `name`, a `source` and perhaps
`"optional": true`. If an optional mod fails it's left out, and if any other does, nothing is installed.

A source is a folder inside the pack's, which stands in for a server:

| In a source | What it is |
|-|-|
| files/PATH | A file to put at PATH in the game. Letter case is irrelevant |
| patches/PATH.patch | A patch to what the game and the earlier mods leave at PATH |
| source.json | Optional. `index_ms` and `download_ms` delay the list of paths and the files, and `breaks_after_files` makes the download fail |

A patch records the SHA-256 digests of the file before and after, and works on any bytes. To make one:

    tmp/main make-patch demo/game/Data/Sky.txt demo/winter/snow/files/data/sky.txt

## How sure it is
NOTES.md has the rules that must always hold, and the finer points.

**Proved**
- The file that's chosen for a patch is that of the last earlier mod that has the path and isn't left
  out, or else the game's own. It's never from an optional mod that could still fail, and no later
  download or failure changes the choice. Asking about the right mods, and reading that file
  from the disk, are only tested.
- A switch's steps are carried out only after its journal is saved, and it's recorded as complete
  only after they have been. That they're the right steps is only tested.

**Checked at run time**
- Every time that a patch is applied, the digests of its input and its output are compared with the
  ones that it records. It's proved that the code that applies a patch can't skip this.
- The program can read only what its command line names, and write only below `--game`.

**Only tested**
- The installed files and their suppliers don't depend on the order of downloads. Generated packs,
  with random orders and delays, are compared with a model that takes one mod after another.
- A patch doesn't wait once its file is certain.
- Rolling back restores every file and removes every added one, through any series of packs.
- A kill, a power cut, a failing disk, Ctrl-C or a second run leaves one whole setup, once the next
  command has recovered. These are tried at many points of a simulated run.
- Letter case is ignored, and a pack can't reach outside its folder or into .modpack.

test/large.py installs 200 mods on a real disk, and kills one switch partway. At 20 times that size
(4,000 mods and 150,000 files) an install took under 30 seconds.
