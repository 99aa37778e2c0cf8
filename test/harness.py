"""What the scripts share: made-up feeds, and a check of the books against the service."""
import json
import os
import random
import subprocess
import sys
from decimal import Decimal

sys.path.insert(0, os.path.join(os.path.dirname(os.path.abspath(__file__)), "..", "demo"))
from service import Service

PROGRAM = os.environ["PROGRAM"]
RUN = [PROGRAM, "run", "books", "--fee", "0.25"]


def start(**behavior):
    """Starts the service and new books."""
    service = Service(0, **behavior)
    os.environ["PAYOUTS_URL"] = f"http://127.0.0.1:{service.server_port}"
    os.environ["PAYOUTS_TOKEN"] = "placeholder-token"
    subprocess.run([PROGRAM, "init", "books"], check=True)
    return service


def make_feed(projects, gifts, changes):
    """Returns the lines, and the total given. Each project supports five others, so loops abound,
    and one in ten has no payment details."""
    rng = random.Random(1)
    records, cents = [], 0

    def add(kind, project, **fields):
        records.append({"type": kind, "id": f"r{len(records)}", "project": f"p{project}", **fields})

    def choose(project):
        others = rng.sample(range(projects), 5)
        add("choice", project, passes={f"p{other}": rng.randint(1, 20) for other in others})

    for project in range(projects):
        choose(project)
        if project % 10:
            add("details", project, destination=f"bank-{project}")
    for n in range(gifts):
        amount = rng.randint(1, 2000)
        cents += amount
        add("gift", rng.randrange(projects), amount=amount / 100, donor=f"Donor {rng.randrange(gifts)}")
        if n % (gifts // changes) == 0:
            choose(rng.randrange(projects))
    return [json.dumps(record).encode() + b"\n" for record in records], Decimal(cents) / 100


def check_books(service, given):
    lines = subprocess.check_output([PROGRAM, "status", "books"], text=True).splitlines()
    paid, being_paid, waiting, fees = map(Decimal, lines[-1].split()[2:])
    assert Decimal(lines[0].split()[1]) == given == paid + waiting + fees, lines[-1]
    assert being_paid == 0 and service.conflicts == 0
    assert paid == sum(order["amount"] for order in service.paid) > 0
    assert fees == Decimal("0.25") * len(service.paid)

    for order in service.paid:
        statement = order["statement"]
        sources = sum(source["amount"] for source in statement["sources"])
        assert sources == order["amount"] + order["fee"] + statement["carried_forward"], order

    # Only a project that has no details is left with enough for a payout.
    for line in lines[3:-1]:
        assert line.endswith("needs payment details") or Decimal(line.split()[3]) < 12.5, line
