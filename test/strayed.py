#!/usr/bin/env python3
"""A reader that follows the live log isn't caught up while it's in an old one, wherever that is."""
import itertools
import os
import shutil
import sys
import tempfile

sys.dont_write_bytecode = True
from rig import HOUR, Report, at, holding, other_disk, write_log

NAMINGS = [
    lambda age: f"a.log.{age}",
    lambda age: f"a.log.{age}.gz",
    lambda age: f"a-20270101{23 - age}.log",
    lambda age: f"a.{age}.log",
    lambda age: f"a-{1_799_308_800 - age * HOUR}.log",
]
ELSEWHERE = "? ? ? ? position unknown: it has a rotated log open"

# NFS gives a name like this to a file that's removed while it's open.
NFS_NAME = ".nfs000000000012d68700000001"


def make_logs(name_of):
    logs = tempfile.mkdtemp(dir=".")
    for age, size in enumerate([4, 30, 200, 1000]):
        write_log(f"{logs}/{name_of(age) if age else 'a.log'}", size, age * HOUR)
    return logs


def the_old_log_is_never_overlooked(name_of, home, is_removed, disk):
    logs, name = make_logs(name_of), name_of(3)
    path, row = {
        "folder": (f"{logs}/{name}", f"{name}{' (removed)' * is_removed} 10 1224"),
        "nfs": (f"{logs}/{NFS_NAME}", f"{NFS_NAME} (removed) 10 1224"),
        "subfolder": (f"{logs}/old/{name}", ELSEWHERE),
        "other folder": (f"{logs}.old/{name}", ELSEWHERE),
        "other disk": (f"{disk}/{name}", ELSEWHERE),
    }[home]
    os.makedirs(os.path.dirname(path), exist_ok=True)
    shutil.move(f"{logs}/{name}", path)

    with holding(at(path, 10), at(f"{logs}/a.log", 4)) as reader:
        if is_removed:
            os.remove(path)
        report = Report(logs, [reader])

    report.expect(reader, row)
    assert report.passed() == [], report.text
    assert report.exit_code == (0 if home == "folder" else 3), report.text


def other_files_hide_no_position(name_of, disk):
    logs = make_logs(name_of)
    kept = [f"{disk}/a.log", f"{disk}/b.log.1", f"{disk}/b-1799308800.log"]
    removed = [f"{disk}/spool.1", f"{disk}/{NFS_NAME}", f"{disk}/{'x' * 255}"]
    for path in kept + removed:
        write_log(path, 9, 0)

    memory = os.memfd_create("buffer")
    special = [f"/proc/self/fd/{memory}", "/proc/self/status", "/proc/self/ns/net"]
    others = [at(path, 0) for path in kept + removed + special]
    with holding(at(f"{logs}/a.log", 4), *others) as reader:
        for path in removed:
            os.remove(path)
        report = Report(logs, [reader])

    os.close(memory)
    report.expect(reader, "a.log 4 0 0 caught up")
    assert len(report.passed()) == 3 and report.exit_code == 0, report.text


HOMES = ["folder", "nfs", "subfolder", "other folder", "other disk"]
with other_disk() as disk:
    for name_of in NAMINGS:
        other_files_hide_no_position(name_of, disk)
    for name_of, home, is_removed in itertools.product(NAMINGS, HOMES, [False, True]):
        the_old_log_is_never_overlooked(name_of, home, is_removed, disk)
