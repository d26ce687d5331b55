#!/usr/bin/env python3
"""Installs a large pack on a real disk, kills a switch halfway, and rolls everything back. Then it
carries the pack across an update.

It starts in an empty folder, with the built program in $PROGRAM. SCALE multiplies its size.
"""
import hashlib
import json
import os
import shutil
import subprocess
import time
from pathlib import Path

SCALE = int(os.environ.get("SCALE", "1"))
MODS = 200 * SCALE
GAME_FILES = 4000 * SCALE
ARCHIVE_BYTES = (32 << 20) * SCALE


def digest(content):
    return hashlib.sha256(content).hexdigest()


def write(path, content):
    Path(path).parent.mkdir(parents=True, exist_ok=True)
    Path(path).write_bytes(content)


def digests(files):
    return {path: digest(content) for path, content in files.items()}


def game_digests():
    files = (path.relative_to("game") for path in Path("game").rglob("*") if path.is_file())
    return {
        os.fsencode(path): digest(("game" / path).read_bytes())
        for path in files
        if path.parts[0] != ".modpack"
    }


def own_path(number):
    return b"Data/Area%d/File%d" % (number % 50, number)


def make_pack(plain):
    """Writes the pack, and returns the files that the game should have with it."""
    files, mods = dict(plain), []
    for mod in range(MODS):
        source, changed, breaks = b"pack/m%d" % mod, {}, mod % 10 == 9
        mods.append({"name": f"m{mod}", "source": f"m{mod}", "optional": mod % 2 == 1})
        behavior = {"index_ms": mod * 7 % 20, "download_ms": mod * 13 % 40}
        if breaks:
            behavior["breaks_after_files"] = 5
        write(os.fsdecode(source + b"/source.json"), json.dumps(behavior).encode())

        # Each mod overlaps the one before it. One name isn't UTF-8.
        replaced = [own_path((mod * 15 + n) % GAME_FILES) for n in range(20)]
        added = [b"new/m%d/file%d" % (mod, n) for n in range(10)] + [b"new/caf\xe9"]
        for path in replaced + added:
            changed[path] = b"%d %s" % (mod, path)
            write(os.fsdecode(source + b"/files/" + path.lower()), changed[path])

        # Every mod patches the config, so those patches make one long chain.
        patched = [b"Config"] + [own_path((mod * 15 - n) % GAME_FILES) for n in range(1, 6)]
        for path in patched + ([b"Archive"] if mod == 1 else []):
            before = files[path]
            changed[path] = before + b"+"
            steps = [{"keep": len(before)}, {"text": "+"}]
            patch = {"before": digest(before), "after": digest(changed[path]), "steps": steps}
            name = source + b"/patches/" + path.upper() + b".patch"
            write(os.fsdecode(name), json.dumps(patch).encode())

        if not breaks:
            files.update(changed)

    write("pack/pack.json", json.dumps({"name": "large", "mods": mods}).encode())
    return files


def start(*words, errors=None):
    command = [os.environ["PROGRAM"], *words, "--game", "game"]
    return subprocess.Popen(command, stdout=subprocess.DEVNULL, stderr=errors)


def run(*words, errors=None):
    began = time.monotonic()
    assert start(*words, errors=errors).wait() == 0, words
    print(f"{' '.join(words)}: {time.monotonic() - began:.1f} s")


def kill_when(is_time, *words):
    process = start(*words)
    while process.poll() is None and not is_time():
        time.sleep(0.001)
    process.kill()
    process.wait()


plain = {own_path(number): b"own %d" % number for number in range(GAME_FILES)}
plain[b"Config"] = b"config"
plain[b"Archive"] = bytes(range(256)) * (ARCHIVE_BYTES // 256)
for path, content in plain.items():
    write(os.fsdecode(b"game/" + path), content)
without_pack, with_pack = digests(plain), digests(make_pack(plain))

# The folder is made in the middle of the switch. A fast machine may finish before the kill lands.
kill_when(lambda: os.path.exists("game/new"), "install", "pack")
run("status")
assert game_digests() in (without_pack, with_pack)

run("install", "pack")
assert game_digests() == with_pack

run("rollback")
assert game_digests() == without_pack
assert sorted(os.listdir("game")) == ["Archive", "Config", "Data"]

# An update rewrites every other file that the pack covers. The pack is made again to fit that.
run("install", "pack")
old = {path: plain[path] for path in plain if with_pack[path] != without_pack[path]}
old = {path: content for path, content in list(old.items())[::2] if path.startswith(b"Data")}
for path in old:
    plain[path] = b"new " + path
    write(os.fsdecode(b"game/" + path), plain[path])

shutil.rmtree("pack")
with_new_pack = digests(make_pack(plain))
with open("errors", "w") as errors:
    run("install", "pack", "--updated", errors=errors)
assert game_digests() == with_new_pack
kept = list(Path("game/.modpack/kept").iterdir())
assert sorted(path.read_bytes() for path in kept) == sorted(old.values())
assert sorted(line.split()[-1] for line in open("errors")) == sorted(map(str, kept))

run("rollback", "--updated")
assert game_digests() == digests(plain)
assert os.listdir("game/.modpack") == ["kept"]
