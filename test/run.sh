#!/bin/sh
# Runs the built program, $PROGRAM, in an empty folder.
set -eu

printf 'a\nb\n' > before
printf 'a\nc\n' > after
"$PROGRAM" make-patch before after > patch
grep -qF "$(sha256sum < before | cut -c1-64)" patch
grep -qF "$(sha256sum < after | cut -c1-64)" patch
