#!/usr/bin/env python3
"""Sends SIGTERM during a question. Only a real process shows that it exits by the signal itself."""
import signal

from driver import Screen
from gauge import add_samples, start_file

start_file()
add_samples(1, 24)
screen = Screen("gauge.csv", "records")
screen.press("b\r", "approved")
add_samples(25, 27)
add_samples(28, 30, wear=1.5)
add_samples(31, 40)
screen.press("", "400")
screen.press("nras", "replaced?")
screen.process.terminate()
assert screen.wait_for_exit() == -signal.SIGTERM

screen = Screen("gauge.csv", "records")
screen.press("", "✓261")
screen.quit()
