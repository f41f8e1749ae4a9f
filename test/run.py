#!/usr/bin/env python3
"""Works a shift on the built program, with a year of samples, one every five minutes, behind it."""
from driver import Screen
from gauge import add_samples, start_file

YEAR = 365 * 24 * 12
LEFT = "\x1b[D"

start_file()
add_samples(1, YEAR)

screen = Screen("gauge.csv", "records")
screen.press("b\r", "approved")
add_samples(YEAR + 1, YEAR + 1, wear=5)
screen.press("", "NEW")
screen.press("na", "acknowledged")
screen.press("rsy", "recorded")
add_samples(YEAR + 2, YEAR + 2)
screen.press("", "ended")
add_samples(YEAR + 3, YEAR + 26, wear=3)
screen.press("", "NEW")
screen.press("nro", "306.378")
screen.press("\r", "approved")
add_samples(YEAR + 27, YEAR + 28, wear=3)
screen.press("", "1051221–1051479")
add_samples(YEAR + 29, YEAR + 29, wear=8)
add_samples(YEAR + 30, YEAR + 33, wear=3)
screen.press("", "1051530")
screen.press("nr" + LEFT * 4 + "sy", "1051481–1051499")
screen.quit()

with open("records/recheck.csv") as file:
    rows = file.read().splitlines()[1:]
assert rows == [
    "7,1051201,1051219,1051210,weight over limit",
    '7,1051221,1051479,1051230,"weight over limit, running high"',
    "7,1051481,1051499,1051490,weight over limit",
], rows
