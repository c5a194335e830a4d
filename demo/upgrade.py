#!/usr/bin/env python3
"""Pretends to upgrade 200 servers for about half a minute, with a log for each in FOLDER.

With --noisy, each host also says some harmless lines that the others may not.
"""
import random
import sys
import time
from pathlib import Path

HOSTS = [f"web-{number:03}" for number in range(1, 201)]
PACKAGES = ["libc6 (2.36-9)", "libssl3 (3.0.15-1)", "openssl (3.0.15-1)", "curl (7.88.1-10)",
            "nginx (1.22.1-9)", "linux-image-amd64 (6.1.119-1)"]
TROUBLES = {"locked": 9, "held": 5, "disk": 3, "nginx": 2, "prompt": 2, "refused": 1, "hung": 1}


def upgrade(host, trouble):
    """Yields what one host writes."""
    if trouble == "refused":
        yield f"ssh: connect to host {host} port 22: Connection refused\n"
        return
    yield f"[{time.strftime('%H:%M:%S')}] Upgrading {host}\n"
    if trouble == "locked":
        yield "Waiting for cache lock: Could not get lock /var/lib/dpkg/lock-frontend\n"
        yield f"Got the lock after {random.randint(2, 40)}s\n"
    yield "Reading package lists...\n"
    yield f"Fetched 84.2 MB in {random.randint(3, 20)}s ({random.randint(4000, 28000):,} kB/s)\n"
    packages = [name for name in PACKAGES if trouble != "held" or not name.startswith("curl")]
    for package in packages:
        yield f"Unpacking {package} ...\n"
        if trouble == "hung" and package.startswith("openssl"):
            return
    if trouble == "disk":
        yield "dpkg: error processing archive: No space left on device\n"
        yield "E: Sub-process /usr/bin/dpkg returned an error code (1)\n"
        return
    for package in packages:
        yield f"Setting up {package} ...\n"
        if trouble == "prompt" and package.startswith("nginx"):
            yield "*** nginx.conf (Y/I/N/O/D/Z) [default=N] ? "
            return
    yield "Restarting nginx\n"
    yield "Job for nginx.service failed\n" if trouble == "nginx" else "nginx is running\n"
    yield f"[{time.strftime('%H:%M:%S')}] {host} finished in {random.uniform(20, 90):.1f}s\n"


def with_noise(host, lines):
    """Yields what the host writes, along with some harmless lines."""
    if random.random() < 0.3:
        yield f"Warning: Permanently added '{host}' (ED25519) to the list of known hosts.\n"
    for line in lines:
        yield line
        if line.startswith("Reading"):
            for number, source in enumerate(random.sample(["main", "updates", "security"], 3), 1):
                yield f"Hit:{number} bookworm-{source} InRelease\n"
            if random.random() < 0.5:
                yield f"W: {host} has {random.randint(2, 9)} old kernels\n"
            if random.random() < 0.5:
                yield "\n"


def main():
    if len(sys.argv) < 2 or sys.argv[2:] not in ([], ["--noisy"]):
        sys.exit("usage: upgrade.py FOLDER [--noisy]")
    folder = Path(sys.argv[1])
    folder.mkdir(parents=True, exist_ok=True)
    troubles = [name for name, count in TROUBLES.items() for _ in range(count)]
    trouble_of = dict(zip(random.sample(HOSTS, len(troubles)), troubles))
    running = {host: upgrade(host, trouble_of.get(host)) for host in HOSTS}
    if sys.argv[2:]:
        running = {host: with_noise(host, lines) for host, lines in running.items()}
    for host in HOSTS:
        (folder / f"{host}.log").write_text("")
    while running:
        time.sleep(0.2)
        for host in [host for host in running if random.random() < 0.25]:
            text = next(running[host], None)
            if text is None:
                del running[host]
            else:
                with open(folder / f"{host}.log", "a") as log:
                    log.write(text)


main()
