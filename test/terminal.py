"""Runs the built program on a pseudo-terminal, for the scripts beside this file."""
import fcntl, os, pty, re, select, struct, subprocess, termios, time


class Program:
    def __init__(self, folder):
        self.terminal, child = pty.openpty()
        fcntl.ioctl(child, termios.TIOCSWINSZ, struct.pack("HHHH", 24, 100, 0, 0))
        self.process = subprocess.Popen(
            [os.environ["PROGRAM"], folder], stdin=child, stdout=child, stderr=child,
            env={**os.environ, "TERM": "xterm-256color"})
        os.close(child)

    def __enter__(self):
        return self

    def __exit__(self, *_):
        self.process.kill()
        self.process.wait()

    def read(self):
        """Returns the next output, or nothing once the program has ended or has hung."""
        if not select.select([self.terminal], [], [], 60)[0]:
            return b""
        try:
            return os.read(self.terminal, 1 << 16)
        except OSError:
            return b""

    def expect(self, keys, text):
        """Types the keys, and waits for the text. Ctrl-L has the whole screen drawn again."""
        if keys:
            os.write(self.terminal, keys.encode() + b"\x0c")
        started, output, shown = time.monotonic(), b"", ""
        while text not in shown:
            more = self.read()
            assert more, f"it didn't show {text!r}, but {shown!r}"
            output += more
            plain = re.sub(r"\x1b\[[0-9;?]*[a-zA-Z]", " ", output.decode(errors="replace"))
            shown = " ".join(plain.split())
        print(f"{time.monotonic() - started:.3f} s: {text}")

    def quit(self):
        os.write(self.terminal, b"q")
        while self.read():
            pass
        assert self.process.wait(10) == 0
