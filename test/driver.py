"""Runs the built program, $PROGRAM, on a pseudo-terminal."""
import fcntl
import os
import pty
import select
import struct
import subprocess
import termios


class Screen:
    def __init__(self, *arguments):
        self.keyboard, terminal = pty.openpty()
        fcntl.ioctl(terminal, termios.TIOCSWINSZ, struct.pack("4H", 24, 80, 0, 0))
        self.process = subprocess.Popen(
            [os.environ["PROGRAM"], *arguments], stdin=terminal, stdout=terminal
        )
        os.close(terminal)
        self.press("", "Furnace")

    def press(self, keys, word):
        """Types the keys, and waits for the word to be drawn."""
        os.write(self.keyboard, keys.encode())
        output = b""
        silences = 0
        while word.encode() not in output:
            if select.select([self.keyboard], [], [], 0.2)[0]:
                output += os.read(self.keyboard, 65536)
                continue
            silences += 1
            assert silences < 300, f"it never drew {word!r}: {output[-4000:]!r}"
            # Only changed cells are sent, which can split a word, so ask for a redraw.
            os.write(self.keyboard, b"\x0c")

    def quit(self):
        os.write(self.keyboard, b"q")
        assert self.wait_for_exit() == 0

    def wait_for_exit(self):
        try:
            while os.read(self.keyboard, 65536):
                pass
        except OSError:
            pass  # The program has closed the terminal.
        return self.process.wait()
