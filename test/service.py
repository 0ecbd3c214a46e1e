# Starts the built program for the scripts beside this file, and calls it.
import contextlib
import json
import os
import subprocess
import time
import urllib.error
import urllib.request

PARTNER = "a token for the test's partner"
ARE_COUNTS_IN = """
    select sum(n_tup_ins) = (select count(*) from entry) + (select count(*) from invoice_item)
    from pg_stat_user_tables where relname in ('entry', 'invoice_item')"""


def sql(statement):
    command = ["psql", os.environ["DATABASE_URL"], "-qAtXc", statement]
    return subprocess.check_output(command, text=True).strip()


# Gives each of a work order's lines this many entries of 6 minutes, on one day after another from
# 2015-01-02. Putting them straight into the database is quicker than logging them.
def add_entries(order, consultant, count, is_approved=True):
    status, approved_minutes, account = ("approved", 6, 1) if is_approved else ("pending", 0, consultant)
    sql(f"""
        with added as (
          insert into entry (line_id, consultant_id, day, minutes, note, status, approved_minutes)
          select line.id, {consultant}, date '2015-01-01' + n % 3650, 6, repeat('n', 1000),
            '{status}', {approved_minutes}
          from line, generate_series(1, {count}) n where work_order_id = {order} returning *)
        insert into entry_event (entry_id, account_id, version, status, minutes, note)
        select id, {account}, version, status, minutes, note from added""")


# A connection may not report its counts until it has closed.
def pages_touched():
    deadline = time.monotonic() + 60
    while sql(ARE_COUNTS_IN) != "t":
        assert time.monotonic() < deadline
        time.sleep(0.05)
    return int(sql("""
        select sum(heap_blks_hit + heap_blks_read + coalesce(idx_blks_hit + idx_blks_read, 0))
        from pg_statio_user_tables"""))


class Server:
    def __init__(self, port):
        self.url = f"http://127.0.0.1:{port}"

    def call(self, method, path, body=None, token=PARTNER):
        request = urllib.request.Request(
            self.url + path,
            method=method,
            data=None if body is None else json.dumps(body).encode(),
            headers={"authorization": f"Bearer {token}", "content-type": "application/json"},
        )
        try:
            with urllib.request.urlopen(request, timeout=300) as reply:
                return reply.status, json.load(reply)
        except urllib.error.HTTPError as reply:
            return reply.code, json.load(reply)

    def ok(self, method, path, body=None, token=PARTNER):
        status, reply = self.call(method, path, body, token)
        assert status in (200, 201), (method, path, status, reply)
        return reply

    def items(self, path):
        page = self.ok("GET", path)
        yield from page["items"]
        while page.get("next"):
            page = self.ok("GET", f"{path}?after={page['next']}")
            yield from page["items"]

    def add_consultant(self, name):
        id = self.ok("POST", "/accounts", {"name": name, "role": "consultant"})["id"]
        return id, self.ok("POST", f"/accounts/{id}/token")["token"]

    def add_order(self, name, lead):
        client = self.ok("POST", "/clients", {"name": name})["id"]
        order = self.ok("POST", "/work-orders", {"client_id": client, "title": name, "lead_id": lead})
        return client, order["id"]


@contextlib.contextmanager
def serve(copy=0):
    port = int(os.environ["PORT"]) + copy
    settings = {**os.environ, "PORT": str(port), "ADMIN_TOKEN": PARTNER}
    with open(f"server-{copy}.log", "w") as log:
        process = subprocess.Popen([os.environ["PROGRAM"]], env=settings, stdout=log, stderr=log)
    try:
        server = Server(port)
        deadline = time.monotonic() + 60
        while True:
            try:
                urllib.request.urlopen(server.url + "/healthz", timeout=5).close()
                break
            except OSError:
                assert process.poll() is None and time.monotonic() < deadline, open(log.name).read()
                time.sleep(0.1)
        yield server
    finally:
        process.terminate()
        process.wait()
