#!/usr/bin/env python3
"""Times the built program, PROGRAM, with 200 hosts, a million lines and twenty rules, and then
with --done.

The times are compared with that to start with no rules, so the machine's speed doesn't matter.
"""
import fcntl
import os
import pty
import re
import select
import struct
import termios
import time
from pathlib import Path

RULES = ["*a*a*a*a*a*a*a*b"] + [f"*old kernel {number}*" for number in range(18)] + ["Get:*"]
REPAINT, ERASE = "\x0c", "\x15"


def write_logs():
    """20,000 lines are noise that no other host says, and each host ends with a very long one."""
    Path("logs").mkdir()
    for host in range(200):
        name = f"web-{host:03}"
        lines = [f"Get:{host * 100 + line // 50:05} bookworm/main" if line % 50 == 0
                 else f"{name} sets up package {line}" for line in range(4999)]
        Path(f"logs/{name}.log").write_text("\n".join(lines + ["a" * 100_000, ""]))


def wait_for(terminal, text):
    """Reads until the text is drawn. A move of the cursor counts as a space."""
    output = b""
    while text.encode() not in re.sub(rb"(\x1b\[[0-9;?]*[a-zA-Z]| )+", b" ", output):
        assert select.select([terminal], [], [], 60)[0], f"it didn't show {text}, but {output}"
        output += os.read(terminal, 65536)


def run(options, header, exchanges):
    """Returns how long it took to start, and then to answer all the keys."""
    started = time.monotonic()
    child, terminal = pty.fork()
    if child == 0:
        fcntl.ioctl(0, termios.TIOCSWINSZ, struct.pack("4H", 24, 80, 0, 0))
        os.execv(os.environ["PROGRAM"], ["chorus", "logs"] + options)
    try:
        wait_for(terminal, header)
        ready = time.monotonic()
        for keys, answer in exchanges:
            os.write(terminal, keys.encode())
            wait_for(terminal, answer)
        return ready - started, time.monotonic() - ready
    finally:
        os.close(terminal)
        os.waitpid(child, 0)


write_logs()
plain, _ = run([], "200 hosts in 200 groups", [])
starting, typing = run(
    [f"--ignore={rule}" for rule in RULES],
    "200 hosts in 1 group , 20,000 lines ignored",
    [
        ("i" + REPAINT, "200 lines on 200 hosts"),
        ("b" + REPAINT, "ignore 0 lines on 0 hosts"),
        (ERASE + "*up*" + REPAINT, "979,800 lines on 200 hosts"),
        (ERASE + "*a*a*a*a*a*a*a*c" + REPAINT, "ignore 0 lines on 0 hosts"),
        ("\rIG" + REPAINT, "'*a*a*a*a*a*a*a*c'"),
        ("k" * 20 + REPAINT, "> 1 Get:19980 bookworm/main web-199"),
    ],
)
print(f"{plain:.2f} s to start with no rules, {starting:.2f} s with them, {typing:.2f} s for the keys")
assert starting < plain * 3 and typing < plain * 3

# All but ten hosts finish. One then adds an error, and another a line that's ignored.
for host in range(190):
    with open(f"logs/web-{host:03}.log", "a") as log:
        log.write(f"web-{host:03} finished in {host}s\n")
        log.write({17: "E: hook failed\n", 42: "Get:0\n"}.get(host, ""))
starting, typing = run(
    ["--ignore=Get:*", "--done=*a*a*a*a*a*a*a*b", "--done=‹host› finished in *"],
    "200 hosts in 1 group , 189 done , 10 behind",
    [("r" + REPAINT, "11 hosts not done"), ("s", "Saved 11 hosts")],
)
print(f"{starting:.2f} s to start with --done, {typing:.2f} s for r and s")
rest = [17, *range(190, 200)]
assert Path("saved/hosts-1.txt").read_text() == "".join(f"web-{host:03}\n" for host in rest)
assert starting < plain * 3 and typing < plain * 3
