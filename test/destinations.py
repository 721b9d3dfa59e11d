#!/usr/bin/env python3
"""Sends the sheet and the key to every pair of places, by every kind of name, and reads them back.

Success has to mean that each page is whole and alone in its place. If they're sent to one place,
it has to hold just the sheet, and the program has to say that the key wasn't saved.
"""
import os
import subprocess
import sys
from itertools import product
from pathlib import Path
from tempfile import TemporaryDirectory

COMMAND = [os.environ["PROGRAM"], "--level", "easy", "--seed", "1"]
REFUSAL = b"snapshots: the key wasn't saved, since --key names the sheet's file\n"

# The file that each name leads to.
FILES = {"a.svg": "a.svg", "./a.svg": "a.svg", "link.svg": "a.svg", "b.svg": "b.svg"}
STDOUT_NAMES = ["/dev/stdout", "/dev/fd/1", "stdout-link"]
STDOUT_PLACES = ["pipe", "a.svg", "c.svg"]


def run(out, key, stdout_place, has_old_files):
    """Returns the exit code, the message, and what each place holds afterward."""
    command = COMMAND + (["--out", out] if out else []) + ["--key", key]
    with TemporaryDirectory(dir=".") as name:
        folder = Path(name)
        (folder / "link.svg").symlink_to("a.svg")
        (folder / "stdout-link").symlink_to("/dev/stdout")
        if has_old_files:
            for file in ["a.svg", "b.svg"]:
                (folder / file).write_text("old")

        if stdout_place == "pipe":
            done = subprocess.run(command, cwd=folder, capture_output=True)
        else:
            with open(folder / stdout_place, "wb") as stdout:
                done = subprocess.run(command, cwd=folder, stdout=stdout, stderr=subprocess.PIPE)

        held = {file.name: file.read_bytes() for file in folder.glob("?.svg")}
        return done.returncode, done.stderr, {**held, "pipe": done.stdout}


def main():
    subprocess.run([*COMMAND, "--out", "sheet.svg", "--key", "key.svg"], check=True)
    sheet_page, key_page = Path("sheet.svg").read_bytes(), Path("key.svg").read_bytes()
    assert sheet_page != key_page

    names = [*FILES, *STDOUT_NAMES]
    wrong = []
    for out, key, stdout_place, has_old_files in product([None, *names], names, STDOUT_PLACES, [False, True]):
        sheet_place, key_place = FILES.get(out, stdout_place), FILES.get(key, stdout_place)
        code, message, held = run(out, key, stdout_place, has_old_files)
        if sheet_place == key_place:
            is_right = (code, message, held.get(sheet_place)) == (2, REFUSAL, sheet_page)
        else:
            is_right = (code, message, held.get(sheet_place), held.get(key_place)) == (0, b"", sheet_page, key_page)

        if not is_right:
            wrong.append(f"--out {out} --key {key} > {stdout_place}, old files: {has_old_files}, exit code: {code}")

    if wrong:
        sys.exit("\n".join([*wrong, f"{len(wrong)} runs went wrong"]))


main()
