#!/usr/bin/env python3
"""Installs a long chain of add-ons on a real disk, with a slow base that succeeds or breaks off.

It starts in an empty folder, with the built program in $PROGRAM. SCALE multiplies its size.
"""
import hashlib
import json
import os
import subprocess
import time
from pathlib import Path

ADD_ONS = 1000 * int(os.environ.get("SCALE", "1"))


def write(path, text):
    Path(path).parent.mkdir(parents=True, exist_ok=True)
    Path(path).write_text(text)


def digest(text):
    return hashlib.sha256(text.encode()).hexdigest()


def write_patch(source, before, after):
    steps = [{"drop": len(before)}, {"text": after}]
    patch = {"before": digest(before), "after": digest(after), "steps": steps}
    write(f"pack/{source}/patches/config.patch", json.dumps(patch))


def run(*words):
    began = time.monotonic()
    output = subprocess.check_output([os.environ["PROGRAM"], *words, "--game", "game"], text=True)
    print(f"{words[0]}: {time.monotonic() - began:.1f} s")
    return output.splitlines()


# Each add-on needs the one before it, and patches its config. The last mod patches the game's own.
write("game/config", "v0")
write("pack/m0/files/base", "base")
mods = [{"name": "m0", "source": "m0", "optional": True}]
for mod in range(1, ADD_ONS + 1):
    mods.append({"name": f"m{mod}", "source": f"m{mod}", "optional": True, "needs": [f"m{mod - 1}"]})
    write_patch(f"m{mod}", f"v{mod - 1}", f"v{mod}")
mods.append({"name": "fallback", "source": "fallback", "optional": True})
write_patch("fallback", "v0", "fallback")
write("pack/pack.json", json.dumps({"name": "chain", "mods": mods}))

write("pack/m0/source.json", json.dumps({"download_ms": 3000}))
assert run("install", "pack")[:2] == [
    f"chain: {ADD_ONS + 1} of {ADD_ONS + 2:,} mods, 2 files",
    "left out fallback: its patch to config was made for another version of the file",
]
assert Path("game/config").read_text() == f"v{ADD_ONS}"

write("pack/m0/source.json", json.dumps({"download_ms": 3000, "breaks_after_files": 0}))
assert run("install", "pack")[1:] == [
    "left out m0: the download broke off",
    *(f"left out m{mod + 1}: it needs m{mod}, which was left out" for mod in range(ADD_ONS)),
    "config  (game), patched by fallback",
]
assert Path("game/config").read_text() == "fallback"

for _ in range(2):
    run("rollback")
assert os.listdir("game") == ["config"] and Path("game/config").read_text() == "v0"
