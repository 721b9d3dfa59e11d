#!/usr/bin/env python3
"""Makes a save fail in the ways that only a real system can, and looks at what's left in the folder."""
import os
import resource
import signal
import socket
import subprocess
from contextlib import contextmanager
from itertools import product
from pathlib import Path
from tempfile import TemporaryDirectory

SINGLE = [os.environ["PROGRAM"], "--level", "easy", "--seed", "1"]
LARGEST_SET = [os.environ["PROGRAM"], "--level", "hard", "--seed", "1", "--count", "100"]


def contents(folder):
    return {file.name: file.read_bytes() if file.is_file() else None for file in folder.iterdir()}


@contextmanager
def new_folder():
    with TemporaryDirectory(dir=".") as name:
        yield Path(name)


@contextmanager
def untouched_folder(has_old_files, prepare=lambda folder: None):
    """A folder that has to end up just as it began."""
    with new_folder() as folder:
        prepare(folder)
        for name in ["sheet", "key"] if has_old_files else []:
            (folder / name).write_text("old")
        given = contents(folder)
        yield folder
        assert contents(folder) == given, f"the folder has changed, and holds {sorted(contents(folder))}"


def run(command, folder, **options):
    return subprocess.run(command, cwd=folder, timeout=60, **{"stdout": subprocess.PIPE, "stderr": subprocess.PIPE, **options})


def pages_of(command):
    with new_folder() as folder:
        sheet = run([*command, "--key", "key"], folder, check=True).stdout
        return sheet, (folder / "key").read_bytes()


def check_too_large(command, has_old_files):
    """The limit on a file's size is just too low for one page, and then for the other."""
    sheet, key = pages_of(command)
    for limit, out in product([len(sheet) - 1, len(key) - 1], [[], ["--out", "sheet"]]):
        unsaved = "sheet" if out and len(sheet) > limit else "key" if len(key) > limit else None
        if unsaved:
            with untouched_folder(has_old_files) as folder:
                set_limit = lambda: resource.setrlimit(resource.RLIMIT_FSIZE, (limit, limit))
                done = run([*command, *out, "--key", "key"], folder, preexec_fn=set_limit)
                assert (done.returncode, done.stdout) == (1, b"") and f'"{unsaved}"'.encode() in done.stderr, done.stderr


def check_lost_sheet(command, has_old_files):
    """If the sheet can't be printed, its key isn't saved."""
    for out in [[], ["--out", "/dev/stdout"], ["--out", "/dev/fd/1"]]:
        with untouched_folder(has_old_files) as folder, open("/dev/full", "wb") as full:
            assert run([*command, *out, "--key", "key"], folder, stdout=full).returncode == 1

        reading_end, writing_end = os.pipe()
        os.close(reading_end)
        with untouched_folder(has_old_files) as folder, open(writing_end, "wb") as closed_pipe:
            done = run([*command, *out, "--key", "key"], folder, stdout=closed_pipe)
            # A shell shows both of these as 141.
            assert done.returncode in [141, -signal.SIGPIPE] and done.stderr == b"", done


def check_odd_names(has_old_files):
    """Each of these keys looks like a device, a link or the sheet's own file, but can't be written."""

    def prepare(folder):
        (folder / "dangling").symlink_to("missing/key")
        with socket.socket(socket.AF_UNIX) as listener:
            listener.bind(os.path.relpath(folder / "socket"))

    names = ["/dev/missing/key", "/dev/fd/99", "socket", "dangling", "sheet/", "missing/../sheet"]
    for key, out in product(names, [[], ["--out", "sheet"], ["--out", "/dev/stdout"]]):
        with untouched_folder(has_old_files, prepare) as folder:
            done = run([*SINGLE, *out, "--key", key], folder)
            assert (done.returncode, done.stdout) == (1, b"") and key.encode() in done.stderr, (key, out, done.stderr)


def check_key_follows_sheet():
    """A pipe isn't even opened until the sheet is done, and gets no key if the sheet can't be saved."""
    sheet, key = pages_of(SINGLE)
    with new_folder() as folder:
        for name in ["first", "second"]:
            os.mkfifo(folder / name)
        with subprocess.Popen(["timeout", "60", *SINGLE, "--out", "first", "--key", "second"], cwd=folder) as program:
            assert run(["cat", "first", "second"], folder).stdout == sheet + key
        assert program.returncode == 0

        with subprocess.Popen(["timeout", "60", *SINGLE, "--out", "sheet", "--key", "second"], cwd=folder) as program:
            assert run(["sh", "-c", "exec 3< second; cat sheet - <&3"], folder).stdout == sheet + key
        assert program.returncode == 0

        done = run([*SINGLE, "--out", "missing/sheet", "--key", "/dev/stdout"], folder)
        assert (done.returncode, done.stdout) == (1, b""), done


def check_runs_at_once():
    """They may leave one run's sheet and another's key, but each is whole, and nothing else is left."""
    commands = [[os.environ["PROGRAM"], "--count", "5", "--seed", str(100 * seed)] for seed in range(6)]
    sheets, keys = zip(*map(pages_of, commands))
    with new_folder() as folder:
        programs = [subprocess.Popen([*command, "--out", "sheet", "--key", "key"], cwd=folder) for command in commands]
        assert [program.wait(timeout=60) for program in programs] == [0] * len(commands)
        left = contents(folder)
        assert sorted(left) == ["key", "sheet"] and left["sheet"] in sheets and left["key"] in keys, sorted(left)


def main():
    for has_old_files in [False, True]:
        for command in [SINGLE, LARGEST_SET]:
            check_too_large(command, has_old_files)
            check_lost_sheet(command, has_old_files)
        check_odd_names(has_old_files)
    check_key_follows_sheet()
    check_runs_at_once()


main()
