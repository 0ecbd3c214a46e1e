#!/usr/bin/env python3
# Consultants, a lead and partners all work at once, on two copies of the server. Afterward, the
# invoices have to account for just the minutes that were approved, and the fees that were agreed.
import collections
import concurrent.futures
import random
import threading

from service import serve

PARTS = ["covered", "charged", "held", "written_off"]
RATE, BLOCK = 17_333, 900
RUN = {"through": "2024-03-31"}


def consult(server, seed):
    rng, approved = random.Random(seed), {}
    _, token = server.add_consultant(f"consultant {seed}")
    for _ in range(60):
        minutes = rng.randint(1, 480)
        if approved and rng.random() < 0.4:
            path = f"/entries/{rng.choice(list(approved))}/corrections"
            entry = server.ok("POST", path, {"minutes": minutes - 1}, token)
        else:
            day = f"2024-0{rng.randint(1, 3)}-{rng.randint(10, 28)}"
            body = {"line_id": rng.choice(lines), "day": day, "minutes": minutes}
            entry = server.ok("POST", "/entries", body, token)
        server.ok("POST", f"/entries/{entry['id']}/approve", {"version": entry["version"]}, lead_token)
        approved[entry["id"]] = entry["minutes"]
    return approved


def run_billing(server):
    status, reply = server.call("POST", f"/clients/{client}/invoices", RUN)
    assert status == 201 or reply.get("code") in ("nothing_to_bill", "correction_pending"), (status, reply)
    return [reply] if status == 201 else []


def manage(server, line):
    issued, ceiling = [], 500_000
    while not is_over.wait(0.05):
        issued += run_billing(server)
        ceiling += 20_000
        server.ok("PUT", f"/lines/{line}/ceiling", {"cents": ceiling})
        term = {"from_month": f"2024-0{len(issued) % 5 + 1}", "minutes": BLOCK, "fee_cents": ceiling + line}
        server.ok("PUT", f"/lines/{lines[1]}/retainer", term)
    return issued


with serve(0) as one, serve(1) as two, concurrent.futures.ThreadPoolExecutor(8) as pool:
    lead, lead_token = one.add_consultant("lead")
    client, order = one.add_order("Acme", lead)
    capped = {"title": "Advice", "rate_cents": RATE, "ceiling_cents": 500_000}
    first_term = {"from_month": "2024-01", "minutes": BLOCK, "fee_cents": 150_000}
    retained = {**capped, "hold_days": 60, "retainer": first_term}
    lines = [one.ok("POST", f"/work-orders/{order}/lines", body)["id"] for body in (capped, retained)]

    is_over = threading.Event()
    partners = [pool.submit(manage, one, lines[0]), pool.submit(manage, two, lines[1])]
    try:
        consultants = [pool.submit(consult, (one, two)[seed % 2], seed) for seed in range(6)]
        approved = {id: minutes for each in consultants for id, minutes in each.result().items()}
    finally:
        is_over.set()
    issued = partners[0].result() + partners[1].result() + run_billing(one)

    assert sorted(invoice["number"] for invoice in issued) == list(range(1, len(issued) + 1))
    splits, cents = collections.defaultdict(collections.Counter), collections.Counter()
    for invoice in issued:
        assert two.ok("GET", f"/invoices/{invoice['id']}") == invoice
        cents.update({line["line_id"]: line["cents"] for line in invoice["lines"]})
        for item in two.items(f"/invoices/{invoice['id']}/items"):
            splits[item["entry_id"]].update(item["minutes"])

    charged, covered = collections.Counter(), collections.Counter()
    for entry in one.items("/entries"):
        split = {part: splits[entry["id"]][part] for part in PARTS}
        assert split == entry["split"] and sum(split.values()) == approved.pop(entry["id"]), entry
        charged[entry["line_id"]] += split["charged"]
        covered[entry["line_id"], entry["day"][:7]] += split["covered"]
    assert not approved

    for line in lines:
        ceiling = one.ok("GET", f"/lines/{line}")["ceiling_cents"]
        assert cents[line] == (charged[line] * RATE + 30) // 60 <= ceiling
    assert all(minutes == (BLOCK if line == lines[1] else 0) for (line, _), minutes in covered.items())

    fees, terms = collections.Counter(), one.ok("GET", f"/lines/{lines[1]}")["retainer"]
    for invoice in issued:
        fees.update({(fee["line_id"], fee["month"]): fee["cents"] for fee in invoice.get("fees", [])})
    assert fees == {
        (lines[1], month): [term["fee_cents"] for term in terms if term["from_month"] <= month][-1]
        for month in ["2024-01", "2024-02", "2024-03", "2024-04"]
    }, (fees, terms)
    preview = one.ok("GET", f"/clients/{client}/unbilled")
    assert next(two.items("/unbilled"))["fee_cents"] == sum(fee["cents"] for fee in preview["fees"])
    print(len(issued), "invoices agree with", len(splits), "entries")
