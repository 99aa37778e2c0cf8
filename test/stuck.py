#!/usr/bin/env python3
"""Puts one good payout behind 96 whose calls hang and 2,000 that fail at once."""
import json
import subprocess
import time
from harness import RUN, start

service = start()
usual_answer = service.answer


def answer(key, body):
    destination = json.loads(body)["destination"]
    if destination == "hangs":
        time.sleep(3)
    return usual_answer(key, body) if destination == "bank" else (503, {})


service.answer = answer

feed = ""
for n, destination in enumerate(["hangs"] * 96 + ["fails"] * 2000 + ["bank"]):
    details = {"type": "details", "id": f"d{n}", "project": f"p{n}", "destination": destination}
    gift = {"type": "gift", "id": f"g{n}", "project": f"p{n}", "amount": 20}
    feed += f"{json.dumps(details)}\n{json.dumps(gift)}\n"

run = subprocess.run(
    RUN + ["--timeout", "1s", "--patience", "2s"],
    input=feed, capture_output=True, text=True, timeout=120,
)
assert run.returncode == 3, run.stderr[-500:]
assert run.stderr.endswith("left for the next run: 2096\n"), run.stderr[-500:]
assert [order["destination"] for order in service.paid] == ["bank"]
