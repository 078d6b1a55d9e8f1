#!/usr/bin/env python3
"""Runs a large farm's winter through the built server, and checks its totals after a crash."""
import contextlib
import datetime
import json
import os
import subprocess
import tempfile
import time
import urllib.request
from concurrent.futures import ThreadPoolExecutor

OWNERS, WEEKS, LOAD, RESERVED = 100, 20, 7, 250
TODAY = datetime.datetime.now(datetime.timezone.utc).date()
FARMER = {"email": "farmer@example.com", "password": "a-password"}

SITE = os.environ["URL"].rstrip("/")
browser = urllib.request.build_opener(
    urllib.request.ProxyHandler({}), urllib.request.HTTPCookieProcessor()
)


def call(export, **arguments):
    headers = {"content-type": "application/json", "origin": SITE}
    request = urllib.request.Request(f"{SITE}/_calls/{export}", json.dumps(arguments).encode(), headers)
    with browser.open(request, timeout=60) as reply:
        return json.load(reply)


def wait_until_serving():
    for _ in range(300):
        with contextlib.suppress(OSError), browser.open(f"{SITE}/healthz", timeout=5):
            return
        time.sleep(0.1)
    raise TimeoutError("the server didn't start")


@contextlib.contextmanager
def server(data):
    settings = {
        "DATA": data,
        "SMTP": "log",
        "ADMIN_EMAIL": FARMER["email"],
        "ADMIN_PASSWORD": FARMER["password"],
    }
    quiet = {"stdout": subprocess.DEVNULL, "stderr": subprocess.DEVNULL}
    with subprocess.Popen([os.environ["PROGRAM"]], env=os.environ | settings, **quiet) as process:
        try:
            wait_until_serving()
            call("account/sign_in", **FARMER)
            yield
        finally:
            process.kill()


def day(from_today):
    return str(TODAY + datetime.timedelta(days=from_today))


def collect_weekly(owner_id):
    holding = call("reservations/statement", owner_id=owner_id)["holding"]
    call("reservations/reserve", seen=holding, bales=RESERVED)
    for week in range(WEEKS):
        call("loads/record", owner_id=owner_id, pickup={"day": day(-7 * week), "bales": LOAD})


with tempfile.TemporaryDirectory() as folder:
    with server(folder):
        call("seasons/open", zone="UTC", bales=30_000, terms={"ends_on": day(60), "notice": ""})
        for n in range(OWNERS):
            call("people/invite", name=f"Owner {n}", email=f"owner{n}@example.com", role="owner")
        owners = [person["id"] for person in call("people/list") if person["role"] == "owner"]
        with ThreadPoolExecutor(8) as pool:
            list(pool.map(collect_weekly, owners))

    with server(folder):
        barn = call("barn/summary")
        assert (barn["in_barn"], barn["uncollected"]) == (16_000, 11_000), barn

        started = time.monotonic()
        entries = call("order_book/entries")
        print(f"The order book took {time.monotonic() - started:.3f} s.")

        # Each feeds a bale a day, and there are 194 days from their first load through the end.
        outlooks = [entry["forecast"]["outlook"] for entry in entries]
        assert outlooks == [{"lasts": 56}] * OWNERS, outlooks[0]
