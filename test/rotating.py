#!/usr/bin/env python3
"""Measures two readers again and again, while the logs are being renamed."""
import os
import sys
import threading
import time

sys.dont_write_bytecode = True
from rig import HOUR, Report, at, holding, write_log

COUNT = 12
stop = threading.Event()


def shift_names():
    """Moves every generation up one number and back, one rename at a time."""
    while not stop.is_set():
        for number in range(COUNT, 0, -1):
            os.rename(f"logs/a.{number}", f"logs/a.{number + 1}")
        time.sleep(0.01)
        for number in range(1, COUNT + 1):
            os.rename(f"logs/a.{number + 1}", f"logs/a.{number}")
        time.sleep(0.01)


write_log("logs/a", 1, 0)
for number in range(1, COUNT + 1):
    write_log(f"logs/a.{number}", 2**number, number * HOUR)

with holding(at("logs/a.10", 24)) as slow, holding(at("logs/a.2", 0)) as quick:
    rotation = threading.Thread(target=shift_names)
    rotation.start()
    try:
        for _ in range(200):
            report = Report("logs", [slow, quick])
            assert report.row(slow).split()[1:3] == ["24", "2023"], report.text
            assert report.row(quick).split()[1:3] == ["0", "7"], report.text
            sizes = [row[1] for row in report.rows if row[3:] == ["passed"]]
            assert sizes == ["4096", "2048"], report.text
    finally:
        stop.set()
        rotation.join()
