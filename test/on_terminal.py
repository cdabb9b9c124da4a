# Runs the built program, PROGRAM, on a terminal of its own.
import contextlib, fcntl, os, pty, re, select, struct, subprocess, termios, time


@contextlib.contextmanager
def running(*arguments):
    """Yields the child, and a function that types keys and times the text that they show."""
    terminal, child_side = pty.openpty()
    fcntl.ioctl(child_side, termios.TIOCSWINSZ, struct.pack("HHHH", 24, 100, 0, 0))
    child = subprocess.Popen(
        [os.environ["PROGRAM"], *arguments],
        stdin=child_side, stdout=child_side, stderr=child_side,
        start_new_session=True, preexec_fn=lambda: fcntl.ioctl(0, termios.TIOCSCTTY, 0),
    )

    def press(keys, expected):
        start, shown = time.monotonic(), b""
        os.write(terminal, keys.encode())
        # The program crosses a space by moving the cursor.
        while expected.encode() not in re.sub(rb"\x1b\[\d+;\d+H", b" ", shown):
            assert select.select([terminal], [], [], 30)[0], f"{keys!r} didn't show {expected!r}"
            shown += os.read(terminal, 1 << 16)
        seconds = time.monotonic() - start
        print(f"{keys!r} took {seconds:.2f} s")
        return seconds

    try:
        yield child, press
    finally:
        child.kill()
