#!/usr/bin/env python3
# Plays the house with the most leaks on a large terminal, with the hose on, for ten hours of waiting
# and ten of keeping watch, and then calls the storm. It does so with flashing and without.
import fcntl, os, pty, select, struct, sys, termios, time


def wait_for(text, may_redraw=True):
    # Only changed cells are sent, so Ctrl-L asks for the whole screen whenever output pauses.
    output, deadline = b"", time.monotonic() + 60
    while text.encode() not in output:
        if time.monotonic() > deadline:
            os.kill(pid, 9)
            sys.exit(f"it didn't show {text}")
        if select.select([terminal], [], [], 0.2)[0]:
            output += os.read(terminal, 1 << 16)
        elif may_redraw:
            os.write(terminal, b"\x0c")


for options in [[], ["--flashing"]]:
    pid, terminal = pty.fork()
    if pid == 0:
        os.environ["TERM"] = "xterm-256color"
        os.execv(os.environ["PROGRAM"], ["drip", "--house", "4294967295", "--leaks", "4", *options])
    fcntl.ioctl(terminal, termios.TIOCSWINSZ, struct.pack("HHHH", 70, 240, 0, 0))

    wait_for("Press any key", may_redraw=False)  # Ctrl-L would close the help.
    for keys, text in [
        (" uhh", "Hose: 0 min, since 9:02"),
        ("w" * 300, "19:02"),
        ("k" * 60, "5:02"),
        ("", "Hose: 1200 min, since 9:02"),
        ("sy", "Leak 4  MISSED"),
        ("", "The owner calls back."),
    ]:
        os.write(terminal, keys.encode())
        wait_for(text)

    os.write(terminal, b"q")
    try:
        while os.read(terminal, 1 << 16):
            pass
    except OSError:
        pass  # Linux reports the end of a terminal's output as an error.
    assert os.waitpid(pid, 0)[1] == 0, "it didn't end cleanly"
