#!/usr/bin/env python3
"""Has strangers fill the order book with canceled loads, and checks that the farm can still work.

It takes a few minutes, so the gate doesn't run it. README.md says how to.
"""
import itertools
import pathlib
import re
import sys
import tempfile
import time
import urllib.error
from concurrent.futures import ThreadPoolExecutor

sys.path.append(str(pathlib.Path(__file__).resolve().parent.parent / "test"))
from farm import Browser, day, open_season, server

LOADS, AT_ONCE = 80_000, 8
LONGEST_NOTE = "🐴" * 500


def join(email, log):
    stranger, start = Browser(), log.stat().st_size
    details = {"name": "Stranger", "email": email, "password": "a-password"}
    stranger.call("account/join", **details, code=None)
    for _ in range(300):
        if mail := re.search(rb"mail: +(\w+-[\w-]+)\n", log.read_bytes()[start:]):
            stranger.call("account/join", **details, code=mail[1].decode())
            return stranger
        time.sleep(0.1)
    raise TimeoutError("no code was mailed")


def request_and_cancel(stranger, owner_id, most):
    """Goes on until the server refuses, and returns how many loads it saved."""
    load = {"owner_id": owner_id, "bales": 1, "day": day(1), "note": LONGEST_NOTE}
    for count in range(most):
        try:
            load_id = stranger.call("loads/request", **load)
        except urllib.error.HTTPError as refusal:
            assert refusal.code == 400, refusal
            return count
        shown = load | {"id": load_id, "requested_bales": 1, "status": "waiting", "revision": 0}
        stranger.call("loads/cancel", seen=shown)
    return most


def flood(stranger, most):
    holding = stranger.call("reservations/statement", owner_id=None)["holding"]
    stranger.call("reservations/reserve", seen=holding, bales=AT_ONCE)
    owner_id, share = holding["owner_id"], most // AT_ONCE + 1
    with ThreadPoolExecutor(AT_ONCE) as pool:
        return sum(pool.map(lambda _: request_and_cancel(stranger, owner_id, share), range(AT_ONCE)))


with tempfile.TemporaryDirectory() as folder:
    log = pathlib.Path(folder, "log")
    with log.open("wb") as output, server(f"{folder}/data", output) as farmer:
        open_season(farmer, 1_000, day(60))
        saved = 0
        for accounts in itertools.count(1):
            added = flood(join(f"stranger{accounts}@example.com", log), LOADS - saved)
            assert added > 0
            saved += added
            if saved >= LOADS:
                break
        print(f"It took {accounts} accounts to save {saved} loads.")

        pickups = farmer.call("order_book/pickups")
        assert pickups == {"running_low": [], "waiting": [], "collected": [], "undone": []}
        assert len(farmer.get("/loads.csv").splitlines()) == 1
        entries = farmer.call("order_book/entries")
        assert len(entries) == accounts
        for entry in entries:
            holding = farmer.call("reservations/statement", owner_id=entry["id"])["holding"]
            farmer.call("reservations/release", seen=holding, bales=AT_ONCE)
        assert farmer.call("seasons/current")["free"] == 1_000
