#!/usr/bin/env python3
"""Checks --history against real processes, links and files, and runs that overlap or are killed."""
import os
import subprocess
import sys
import time
from concurrent.futures import ThreadPoolExecutor
from contextlib import ExitStack
from subprocess import PIPE

sys.dont_write_bytecode = True
from rig import HOUR, Report, at, four_logs, holding, write_log

NO_LOG = "? ? ? ? ? position unknown: it has no log open"


def command(history, folder, *arguments):
    return [os.environ["PROGRAM"], "--interval", "1ms", "--history", history, folder, *arguments]


def snapshot(folder):
    details = {name: os.lstat(f"{folder}/{name}") for name in os.listdir(folder)}
    return {name: (each.st_ino, each.st_size, each.st_ctime_ns) for name, each in details.items()}


def a_reader_is_remembered_until_it_ends():
    four_logs("logs")
    os.mkdir("state")
    script = "exec 3< logs/a.1; echo; read _; read -n 9 _ <&3; echo; read _; exec 3<&-; echo; read _"
    with open("logs/a.1", "r+") as log:
        log.write("x" * 30)
    os.utime("logs/a.1", (time.time() - HOUR / 2,) * 2)
    before = snapshot("logs")

    with subprocess.Popen(["bash", "-c", script], stdin=PIPE, stdout=PIPE, bufsize=0) as reader:

        def measure():
            return Report("logs", [reader], "--history", "state/seen", "--keep", "4")

        def step():
            reader.stdin.write(b"\n")
            reader.stdout.readline()

        reader.stdout.readline()
        assert measure().exit_code == 1
        step()
        report = measure()
        report.expect(reader, "a.1 9 25")
        assert " s  gaining " in report.text and report.exit_code == 0, report.text

        step()
        report = measure()
        report.expect(reader, f"{NO_LOG}; last seen in a.1,")
        assert report.passed() == ["a.3", "a.2"] and report.exit_code == 3, report.text
        assert snapshot("logs") == before and os.listdir("state") == ["seen"]

        # On most disks, the new log is given the removed one's inode.
        os.remove("logs/a.1")
        write_log("logs/a.new", 99, 0)
        os.rename("logs/a", "logs/a.1")
        os.rename("logs/a.new", "logs/a")
        measure().expect(reader, f"{NO_LOG}; last seen in a removed log,")

        # It has ended, but still has its number.
        reader.kill()
        os.waitid(os.P_PID, reader.pid, os.WEXITED | os.WNOWAIT)
        report = measure()
        assert "last seen" not in report.text and report.passed() == [], report.text


def links_pipes_and_devices_are_refused():
    four_logs("kept")
    os.symlink("kept", "alias")
    os.symlink("kept/new", "dangling")
    os.link("kept/a", "hard")
    os.mkfifo("pipe")
    before = snapshot("kept")
    cases = [("alias/.new", "outside"), ("dangling", "outside"), ("hard", "outside")]
    for history, word in cases + [("pipe", "pipe"), ("/dev/null", "null"), ("/dev/zero", "zero")]:
        result = subprocess.run(command(history, "kept", "1"), capture_output=True, text=True, timeout=60)
        assert (result.returncode, result.stdout) == (2, "") and word in result.stderr, result
    assert snapshot("kept") == before


def a_link_to_the_history_is_followed():
    four_logs("followed")
    os.mkdir("target")
    os.symlink("target/seen", "link")
    with holding(at("followed/a", 4)) as reader:
        for _ in range(2):
            assert Report("followed", [reader], "--history", "link").exit_code == 0
    assert os.path.islink("link") and os.listdir("target") == ["seen"]


def runs_may_overlap_or_be_killed():
    four_logs("busy")
    os.mkdir("shared")
    with holding(at("busy/a", 4)) as reader:

        def work(turn):
            with subprocess.Popen(command("shared/seen", "busy", str(reader.pid)), stdout=PIPE) as run:
                time.sleep(turn / 4000)
                run.kill()
            assert Report("busy", [reader], "--history", "shared/seen").exit_code == 0

        with ThreadPoolExecutor(4) as pool:
            list(pool.map(work, range(60)))
        assert Report("busy", [reader], "--history", "shared/seen").exit_code == 0
    assert os.listdir("shared") == ["seen"], os.listdir("shared")


def a_year_of_logs_is_saved_once():
    count = 365 * 24
    for number in range(1, count):
        write_log(f"year/a.{number}", 1 << 30, number * HOUR)

    with ExitStack() as stack:
        readers = [stack.enter_context(holding(at(f"year/a.{n}", 7))) for n in range(100, count, 200)]
        sizes = []
        for run in range(15):
            write_log("year/a", run, 0)
            report = Report("year", readers, "--history", "year.seen")
            sizes.append(os.path.getsize("year.seen"))

    assert len(report.passed()) == 59 and report.exit_code == 0, report.text[-999:]
    assert sizes[-1] < 2 * sizes[0], sizes


a_reader_is_remembered_until_it_ends()
links_pipes_and_devices_are_refused()
a_link_to_the_history_is_followed()
runs_may_overlap_or_be_killed()
a_year_of_logs_is_saved_once()
