"""Real log files and real readers, for the scripts that run the built program."""
import os
import subprocess
import tempfile
import time
from contextlib import contextmanager

HOUR = 3600


def write_log(path, size, age):
    """Makes a sparse file that was last written `age` seconds ago."""
    os.makedirs(os.path.dirname(path), exist_ok=True)
    with open(path, "wb") as log:
        log.truncate(size)
    written = time.time() - age
    os.utime(path, (written, written))


def four_logs(folder):
    write_log(f"{folder}/a.3", 1000, 2.5 * HOUR)
    write_log(f"{folder}/a.2", 200, 1.5 * HOUR)
    write_log(f"{folder}/a.1", 30, 0.5 * HOUR)
    write_log(f"{folder}/a", 4, 0)


def other_disk():
    """A temporary folder that's on another file system than the logs."""
    return tempfile.TemporaryDirectory(dir="/dev/shm")


class Holder:
    """A process that holds files open. It shares each offset with `descriptors`."""

    def __init__(self, opens):
        self.descriptors = [os.open(path, flags) for path, _, flags in opens]
        for descriptor, (_, offset, _) in zip(self.descriptors, opens):
            if offset:
                os.lseek(descriptor, offset, os.SEEK_SET)
        self.process = subprocess.Popen(["cat"], stdin=subprocess.PIPE, pass_fds=self.descriptors)
        self.pid = self.process.pid


def at(path, offset, flags=os.O_RDONLY):
    return path, offset, flags


@contextmanager
def holding(*opens):
    holder = Holder(opens)
    try:
        yield holder
    finally:
        holder.process.communicate()
        for descriptor in holder.descriptors:
            os.close(descriptor)


class Report:
    def __init__(self, folder, readers, *options, interval="1ms"):
        pids = [str(each.pid) for each in readers]
        command = [os.environ["PROGRAM"], "--interval", interval, *options, folder, *pids]
        result = subprocess.run(command, capture_output=True, text=True, timeout=120)
        assert result.stderr == "", result.stderr
        self.exit_code, self.text = result.returncode, result.stdout
        self.rows = [line.split() for line in self.text.splitlines() if line]

    def row(self, reader):
        """The reader's line, from its file on."""
        return " ".join(next(row for row in self.rows if row[0] == str(reader.pid))[2:])

    def passed(self):
        return [row[0] for row in self.rows if row[3:] == ["passed"]]

    def expect(self, reader, start):
        assert (self.row(reader) + " ").startswith(start + " "), f"expected {start}:\n{self.text}"
