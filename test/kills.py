#!/usr/bin/env python3
"""Kills the worker again and again while a slow service loses replies, and then checks the books."""
import random
import subprocess
import time
from harness import RUN, check_books, make_feed, start

service = start(delay=0.02, loss_rate=0.2)
lines, given = make_feed(projects=40, gifts=2000, changes=20)

for kill in range(1, 21):
    worker = subprocess.Popen(
        RUN + ["--every", "10ms"],
        stdin=subprocess.PIPE, stdout=subprocess.DEVNULL, stderr=subprocess.DEVNULL,
    )
    worker.stdin.write(b"".join(lines[: len(lines) * kill // 20]))
    worker.stdin.flush()
    time.sleep(random.uniform(0, 0.15))
    worker.kill()
    assert worker.wait() == -9

service.loss_rate = 0
subprocess.run(RUN, input=b"".join(lines), capture_output=True, check=True)
check_books(service, given)
