#!/bin/sh
# Runs the built program, $PROGRAM, on the demo. It starts in an empty folder.
set -eu

demo=$(dirname "$0")/../demo
cp -r "$demo/game" game

"$PROGRAM" install "$demo/winter" --game game > report
diff - report <<'END'
Deep Winter: 3 of 4 mods, 4 files
left out aurora: the download broke off
Data/Sky.txt      snow, patched by blizzard
Data/Trees.txt    tall-pines (wins over snow)
Maps/Glacier.txt  snow
Settings.ini      (game), patched by snow, blizzard
END
printf 'season = winter\nwolves = 9\n' | cmp - game/Settings.ini
printf 'a heavy grey sky\nwith driving snow\n' | cmp - game/Data/Sky.txt
"$PROGRAM" status --game game | diff report -

"$PROGRAM" rollback --game game > report
diff -r "$demo/game" game

# This is README.md's example of two updates.
"$PROGRAM" install "$demo/winter" --game game > report
echo "birches" > game/Data/Trees.txt
echo "sleds = 2" >> game/Settings.ini
"$PROGRAM" install "$demo/winter" --game game --updated --mine settings.ini > carried
echo "updated Data/Trees.txt" | cat - report | diff - carried
echo "birches and elms" > game/Data/Trees.txt
"$PROGRAM" rollback --game game --updated > report
echo "birches and elms" | cmp - game/Data/Trees.txt
cmp "$demo/game/Settings.ini" game/Settings.ini

# A patch's digests are the ones that other tools work out.
printf 'a\nb\n' > before
printf 'a\nc\n' > after
"$PROGRAM" make-patch before after > patch
grep -qF "$(sha256sum < before | cut -c1-64)" patch
grep -qF "$(sha256sum < after | cut -c1-64)" patch
