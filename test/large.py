#!/usr/bin/env python3
"""Runs a large feed through the worker. For another size, pass PROJECTS GIFTS CHANGES."""
import subprocess
import sys
import time
from harness import RUN, check_books, make_feed, start

projects, gifts, changes = map(int, sys.argv[1:] or [2000, 100_000, 100])
service = start()
lines, given = make_feed(projects, gifts, changes)

began = time.monotonic()
run = subprocess.run(RUN, input=b"".join(lines), capture_output=True, check=True)
assert run.stdout.count(b"recorded") == len(lines)
ran = time.monotonic()
check_books(service, given)
print(f"run {ran - began:.1f} s, check {time.monotonic() - ran:.1f} s, {len(service.paid)} payouts")
