#!/usr/bin/env python3
"""Restores the records folder under a running screen, and starts a second screen on it."""
import os
import shutil

from driver import Screen


def add_samples(first, last):
    with open("gauge.csv", "a") as file:
        for number in range(first, last + 1):
            for mold in range(1, 13):
                noise = [0.1, -0.1, 0.2, -0.2][(number + mold) % 4]
                wear = 1.5 if mold == 7 and 28 <= number <= 30 else 0
                weight = 300 + 0.5 * mold + noise + wear
                file.write(f"{10 * number},{mold},{weight:.1f},{80 + noise / 10:.2f}\n")


def records():
    return {name: open(f"records/{name}").read() for name in os.listdir("records")}


with open("gauge.csv", "w") as file:
    file.write("tray,mold,weight_g,diameter_mm\n")
add_samples(1, 24)
first = Screen("gauge.csv", "records")
first.press("b\r", "approved")
add_samples(25, 40)
first.press("", "400")

os.rename("records", "records.old")
shutil.copytree("records.old", "records")
second = Screen("gauge.csv", "records")
second.press("nrsy", "recorded")
saved = records()
first.press("na", "acknowledged")
second.quit()
first.quit()
assert records() == saved, "the first screen wrote over the second's decisions"

Screen("gauge.csv", "records").quit()
assert records() == saved and "7,261,onward,280,weight over limit" in saved["recheck.csv"]
