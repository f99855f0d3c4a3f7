#!/usr/bin/env python3
"""Checks --name against real processes, whose names and ends are the kernel's own."""
import os
import shutil
import subprocess
import sys
import time
from contextlib import ExitStack, contextmanager
from subprocess import PIPE

sys.dont_write_bytecode = True
from rig import Report, four_logs

NOT_RUNNING = "position unknown: no running process has this name"


def unique(ending):
    """A name that no other process on this machine has. The ending starts at its ninth byte."""
    return f"{os.getpid():07}-{ending}"


def linked(name, program):
    """A process is named after the link that it was started by."""
    if not os.path.lexists(name):
        os.symlink(shutil.which(program), name)
    return f"./{name}"


@contextmanager
def started(command, log):
    """Runs the command with the log open, and waits for it to print a line."""
    with open(log) as held:
        process = subprocess.Popen(command, stdin=PIPE, stdout=PIPE, pass_fds=[held.fileno()])
    with process:
        try:
            process.stdout.readline()
            yield process
        finally:
            process.kill()


def reader(name, log):
    return started([linked(name, "bash"), "-c", "echo; read _"], log)


def by_name(*names):
    return Report("logs", [], *(f"--name={name}" for name in names))


def pids(report):
    return [int(row[0]) for row in report.rows if row[0].isdigit()]


def odd_and_long_names_are_picked():
    for ending in ["importer", "a) S (b", "empfanä", "a\nb", os.fsdecode(b"\xff")]:
        name = unique(ending)
        with reader(name, "logs/a.1") as first, reader(name, "logs/a") as second:
            with reader(unique("other"), "logs/a.3"):
                report = by_name(name)
                by_number = Report("logs", sorted([first, second], key=lambda each: each.pid))
        assert report.text == by_number.text and report.exit_code == 0, report.text
        assert report.passed() == ["a.3", "a.2"], report.text


def the_command_never_picks_itself():
    name = unique("behind")
    command = [linked(name, os.environ["PROGRAM"]), "--interval", "1ms", "--name", name, "logs"]
    result = subprocess.run(command, capture_output=True, text=True, timeout=120)
    assert result.returncode == 3 and NOT_RUNNING in result.stdout, result


def a_process_that_has_ended_is_not_picked():
    name = unique("ended")
    with reader(name, "logs/a") as living, reader(name, "logs/a.3") as ended:
        ended.kill()
        os.waitid(os.P_PID, ended.pid, os.WEXITED | os.WNOWAIT)
        report = by_name(name)
    assert pids(report) == [living.pid] and report.exit_code == 0, report.text


def one_that_has_only_lost_its_main_thread_is():
    name = unique("threads")
    script = f"""
import ctypes, threading, time
open("/proc/self/comm", "w", buffering=1).write("{name}")
threading.Thread(target=time.sleep, args=[120]).start()
print(flush=True)
ctypes.CDLL(None).pthread_exit(None)
"""
    with reader(name, "logs/a") as ahead, started([sys.executable, "-c", script], "logs/a.3") as behind:
        deadline = time.monotonic() + 60
        while ") Z " not in open(f"/proc/{behind.pid}/stat").read():
            assert time.monotonic() < deadline
            time.sleep(0.01)
        report = by_name(name)
    assert pids(report) == sorted([ahead.pid, behind.pid]) and report.passed() == [], report.text


def other_processes_may_come_and_go():
    name = unique("many")
    churn = "echo; while ((SECONDS < 120)); do (:); done"
    with ExitStack() as stack:
        readers = [stack.enter_context(reader(name, "logs/a.1")) for _ in range(50)]
        for _ in range(2):
            stack.enter_context(started(["bash", "-c", churn], "logs/a"))
        for _ in range(200):
            report = by_name(name)
            assert pids(report) == sorted(each.pid for each in readers), report.text
            assert report.exit_code == 0, report.text


four_logs("logs")
odd_and_long_names_are_picked()
the_command_never_picks_itself()
a_process_that_has_ended_is_not_picked()
one_that_has_only_lost_its_main_thread_is()
other_processes_may_come_and_go()
