#!/usr/bin/env python3
"""Checks the built program against the real /proc, with readers that stand still."""
import os
import subprocess
import sys

sys.dont_write_bytecode = True
from rig import HOUR, Report, at, four_logs, holding, other_disk, write_log

NO_LOG = "? ? ? ? position unknown: it has no log open"


def renaming_changes_no_backlog(logs):
    with holding(at(f"{logs}/a.2", 100)) as reader:
        Report(logs, [reader]).expect(reader, "a.2 100 134")

        for old, new in [("a.3", "a.4"), ("a.2", "a.3"), ("a.1", "a.2"), ("a", "a.1")]:
            os.rename(f"{logs}/{old}", f"{logs}/{new}")
        write_log(f"{logs}/a", 0, 0)
        report = Report(logs, [reader])
        report.expect(reader, "a.3 100 134")
        assert report.passed() == ["a.4"], report.text

        os.rename(f"{logs}/a.2", f"{logs}/kept")
        Report(logs, [reader]).expect(reader, "a.3 100 134")
        assert os.lseek(reader.descriptors[0], 0, os.SEEK_CUR) == 100


def only_reading_a_log_counts(logs):
    write_log("elsewhere/a", 4, 0)
    with holding(
        at(f"{logs}/a", 4, os.O_WRONLY),
        at(f"{logs}/a", 4, os.O_RDWR | os.O_APPEND),
        at(f"{logs}/a", 0, os.O_PATH),
        at(logs, 0),
        at("elsewhere/a", 4),
    ) as reader:
        report = Report(logs, [reader])
        report.expect(reader, NO_LOG)
        assert report.exit_code == 3


def links_lead_to_the_same_log(logs):
    os.symlink("a", f"{logs}/current")
    os.symlink("nothing", f"{logs}/dangling")
    os.mkfifo(f"{logs}/pipe")
    os.symlink(logs, "linked")
    os.link(f"{logs}/a.1", "hard")
    with holding(at("hard", 10)) as reader:
        Report("linked", [reader]).expect(reader, "a.1 10 24")


def truncation_loses_the_position(logs):
    with holding(at(f"{logs}/a", 4)) as reader:
        os.truncate(f"{logs}/a", 0)
        Report(logs, [reader]).expect(reader, "? ? ? ? position unknown: its offset is past the end")


def a_removed_log_is_still_a_position(logs):
    with holding(at(f"{logs}/a.3", 900), at(f"{logs}/a", 4)) as reader:
        os.remove(f"{logs}/a.3")
        report = Report(logs, [reader])
        report.expect(reader, "a.3 (removed) 900 334")
        assert report.passed() == [], report.text


def removing_a_touched_log_changes_no_backlog(logs):
    with holding(at(f"{logs}/a.3", 900)) as reader:
        os.utime(f"{logs}/a.3")
        for old, new in [("a.3", "a.4"), ("a.2", "a.3"), ("a.1", "a.2"), ("a", "a.1")]:
            os.rename(f"{logs}/{old}", f"{logs}/{new}")
        write_log(f"{logs}/a", 0, 0)
        os.remove(f"{logs}/a.4")
        report = Report(logs, [reader])
        report.expect(reader, "a.4 (removed) 900 334")
        assert report.passed() == [] and report.exit_code == 3, report.text


def a_compressed_copy_is_not_passed(logs):
    with holding(at(f"{logs}/a.2", 100)) as reader:
        subprocess.run(["gzip", f"{logs}/a.2"], check=True)
        report = Report(logs, [reader])
        report.expect(reader, "a.2 (removed) 100 134")
        assert report.passed() == ["a.3"], report.text


def nor_is_one_whose_log_then_got_a_late_write(logs):
    logs = f"{logs}/usual"
    write_log(f"{logs}/pos.log", 50_000, 0)
    for number in range(1, 5):
        write_log(f"{logs}/pos.log.{number}", 100_000, (number - 0.5) * HOUR)

    with holding(at(f"{logs}/pos.log.1", 100)) as reader:
        with open(f"{logs}/pos.log.1", "ab") as writer:
            subprocess.run(["gzip", f"{logs}/pos.log.1"], check=True)
            writer.write(b"x" * 100)
        with open(f"{logs}/pos.log", "ab") as writer:
            writer.write(b"x" * 10)
        for old, new in [(".4", ".5"), (".3", ".4"), (".2", ".3"), (".1.gz", ".2.gz"), ("", ".1")]:
            os.rename(f"{logs}/pos.log{old}", f"{logs}/pos.log{new}")
        write_log(f"{logs}/pos.log", 0, 0)
        report = Report(logs, [reader])

    report.expect(reader, "pos.log.1 (removed) 100 150010")
    assert report.passed() == ["pos.log.5", "pos.log.4", "pos.log.3"], report.text
    assert "Passed by every reader: 3 generations, 300,000 bytes." in report.text, report.text


def a_file_removed_elsewhere_is_not_a_log(logs):
    write_log("spool/batch", 30, 60)
    with holding(at("spool/batch", 10)) as reader:
        os.remove("spool/batch")
        Report(logs, [reader]).expect(reader, NO_LOG)


def a_log_that_moved_away_hides_the_position(logs):
    os.mkdir("archive")
    with holding(at(f"{logs}/a.3", 10), at(f"{logs}/a", 4)) as reader:
        for change in [
            lambda: os.rename(f"{logs}/a.3", "archive/a.3"),
            lambda: os.remove("archive/a.3"),
        ]:
            change()
            report = Report(logs, [reader])
            report.expect(reader, "? ? ? ? position unknown: it has a rotated log open")
            assert report.passed() == [], report.text


def a_log_on_another_disk_hides_the_position(logs):
    with other_disk() as archive:
        write_log(f"{archive}/a.4", 5000, 14_000)
        with holding(at(f"{archive}/a.4", 10), at(f"{logs}/a", 4)) as reader:
            report = Report(logs, [reader])
            report.expect(reader, "? ? ? ? position unknown: it has a rotated log open")
            assert report.passed() == [], report.text


def a_removed_log_may_have_a_backup_link(logs):
    with holding(at(f"{logs}/a.3", 900)) as reader:
        os.link(f"{logs}/a.3", "backup")
        os.remove(f"{logs}/a.3")
        Report(logs, [reader]).expect(reader, "a.3 (removed) 900 334")


def odd_names_are_safe_to_print(logs):
    write_log(f"{logs}/odd\n\x1b[2J\udcff", 50, 60)
    with holding(at(f"{logs}/a.1", 0)) as reader:
        report = Report(logs, [reader])
        report.expect(reader, "a.1 0 84")
        assert "\x1b" not in report.text and "odd\n" not in report.text


def measuring_touches_no_log_and_moves_no_reader(logs):
    def times():
        found = {name: os.stat(f"{logs}/{name}") for name in os.listdir(logs)}
        return {name: (s.st_atime_ns, s.st_mtime_ns, s.st_ctime_ns) for name, s in found.items()}

    with holding(at(f"{logs}/a.3", 900), at(f"{logs}/a.1", 10)) as reader:
        os.remove(f"{logs}/a.3")
        before = times()
        Report(logs, [reader], "--keep", "3").expect(reader, "a.3 (removed) 900 334")
        assert times() == before
        assert [os.lseek(each, 0, os.SEEK_CUR) for each in reader.descriptors] == [900, 10]
        assert reader.process.poll() is None


def removed_logs_with_the_same_time_both_count(logs):
    write_log(f"{logs}/a.4", 50_000, 0)
    written = os.stat(f"{logs}/a.3").st_mtime_ns
    os.utime(f"{logs}/a.4", ns=(written, written))
    with holding(at(f"{logs}/a.3", 0), at(f"{logs}/a.4", 1)) as reader:
        os.remove(f"{logs}/a.3")
        os.remove(f"{logs}/a.4")
        Report(logs, [reader]).expect(reader, "a.3 (removed) 0 51234")


def logs_too_large_to_add_up_are_refused(_):
    with other_disk() as logs:
        four_logs(logs)
        write_log(f"{logs}/a.4", 2**63 - 1, 14_000)
        with holding(at(f"{logs}/a.4", 0)) as reader:
            command = [os.environ["PROGRAM"], "--interval", "1ms", logs, str(reader.pid)]
            for change in [lambda: None, lambda: os.remove(f"{logs}/a.4")]:
                change()
                result = subprocess.run(command, capture_output=True, text=True, timeout=120)
                refusal = (2, "behind: the logs add up to 8 EiB or more\n")
                assert (result.returncode, result.stderr) == refusal, result


for check in [
    renaming_changes_no_backlog,
    only_reading_a_log_counts,
    links_lead_to_the_same_log,
    truncation_loses_the_position,
    a_removed_log_is_still_a_position,
    removing_a_touched_log_changes_no_backlog,
    a_compressed_copy_is_not_passed,
    nor_is_one_whose_log_then_got_a_late_write,
    a_file_removed_elsewhere_is_not_a_log,
    a_log_that_moved_away_hides_the_position,
    a_log_on_another_disk_hides_the_position,
    a_removed_log_may_have_a_backup_link,
    odd_names_are_safe_to_print,
    measuring_touches_no_log_and_moves_no_reader,
    removed_logs_with_the_same_time_both_count,
    logs_too_large_to_add_up_are_refused,
]:
    four_logs(check.__name__)
    check(check.__name__)
