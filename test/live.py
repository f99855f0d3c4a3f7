#!/usr/bin/env python3
"""Checks speeds and warnings against readers that really read, and a folder with a year of logs."""
import os
import sys
import threading
import time
from contextlib import ExitStack, contextmanager

sys.dont_write_bytecode = True
from rig import HOUR, Report, at, four_logs, holding, write_log

GIB = 1 << 30


@contextmanager
def repeating(step):
    """Calls `step` about a hundred times a second, in the background."""
    stop = threading.Event()

    def work():
        while not stop.wait(0.01):
            step()

    worker = threading.Thread(target=work)
    worker.start()
    try:
        yield
    finally:
        stop.set()
        worker.join()


def only_the_quick_reader_escapes_retention():
    four_logs("logs")
    write_log("logs/a.3", GIB, 2.5 * HOUR)

    def work():
        os.read(quick.descriptors[0], 1 << 18)
        os.read(slow.descriptors[0], 1)
        live.write(b"x" * 100)

    with ExitStack() as stack:
        quick, slow, stalled = (stack.enter_context(holding(at("logs/a.3", 0))) for _ in range(3))
        live = stack.enter_context(open("logs/a", "ab", buffering=0))
        with repeating(work):
            report = Report("logs", [quick, slow, stalled], "--keep", "3", interval="2s")

    trends = [report.row(reader).split()[4] for reader in (quick, slow, stalled)]
    assert trends == ["gaining", "losing", "not"], report.text
    warned = [int(row[1]) for row in report.rows if row[0] == "WARNING:"]
    assert warned == [slow.pid, stalled.pid] and report.exit_code == 1, report.text


def a_removed_compressed_log_is_ahead_of_a_reader_that_holds_it():
    four_logs("held")
    write_log("held/a.5", GIB, 4.5 * HOUR)
    write_log("held/a.4.gz", 50, 3.5 * HOUR)
    with holding(at("held/a.5", 0), at("held/a.4.gz", 0)) as reader:
        os.remove("held/a.5")
        os.remove("held/a.4.gz")
        with repeating(lambda: os.read(reader.descriptors[0], 1 << 16)):
            report = Report("held", [reader], "--keep", "9999", interval="2s")

    assert report.text.endswith(", since a compressed generation is ahead of it.\n"), report.text
    assert report.exit_code == 3


def a_log_whose_writer_never_reopened_is_not_passed():
    four_logs("unreopened")
    with holding(at("unreopened/a", 4)) as reader, open("unreopened/a.1", "ab", buffering=0) as log:
        with repeating(lambda: log.write(b"x" * 28)):
            report = Report("unreopened", [reader], interval="2s")

    assert report.passed() == ["a.3", "a.2"] and report.exit_code == 3, report.text
    assert "Z  still being written\n" in report.text, report.text


def a_year_of_logs_and_many_readers():
    count = 365 * 24
    hour = lambda index: time.strftime("year/a-%Y%m%d%H", time.gmtime(1767225600 + index * HOUR))
    for index in range(count):
        write_log(hour(index), GIB, (count - index) * HOUR)

    with ExitStack() as stack:
        starts = range(100, count, 200)
        readers = [stack.enter_context(holding(at(hour(index), 7))) for index in starts]
        report = Report("year", readers, "--keep", str(count))

    for index, reader in zip(starts, readers):
        report.expect(reader, f"{os.path.basename(hour(index))} 7 {(count - index) * GIB - 7}")
    assert len(report.passed()) == 100 and report.exit_code == 1


only_the_quick_reader_escapes_retention()
a_removed_compressed_log_is_ahead_of_a_reader_that_holds_it()
a_log_whose_writer_never_reopened_is_not_passed()
a_year_of_logs_and_many_readers()
