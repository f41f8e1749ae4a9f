#!/usr/bin/env python3
"""Restores the records folder under a running screen, and starts a second screen on it."""
import os
import shutil

from driver import Screen
from gauge import add_samples, start_file


def records():
    return {name: open(f"records/{name}").read() for name in os.listdir("records")}


start_file()
add_samples(1, 24)
first = Screen("gauge.csv", "records")
first.press("b\r", "approved")
add_samples(25, 27)
add_samples(28, 30, wear=1.5)
add_samples(31, 40)
first.press("", "400")

os.rename("records", "records.old")
shutil.copytree("records.old", "records")
second = Screen("gauge.csv", "records")
second.press("nrsy", "recorded")
saved = records()
first.press("na", "acknowledged")
second.quit()
first.quit()
assert records() == saved, "the first screen wrote over the second's decisions"

Screen("gauge.csv", "records").quit()
assert records() == saved and "7,261,onward,280,weight over limit" in saved["recheck.csv"]
