#!/usr/bin/env python3
"""Runs a large farm's winter through the built server, and checks its totals after a crash."""
import tempfile
import time
from concurrent.futures import ThreadPoolExecutor

from farm import day, server

OWNERS, WEEKS, LOAD, RESERVED = 100, 20, 7, 250


def collect_weekly(farmer, owner_id):
    holding = farmer.call("reservations/statement", owner_id=owner_id)["holding"]
    farmer.call("reservations/reserve", seen=holding, bales=RESERVED)
    for week in range(WEEKS):
        farmer.call("loads/record", owner_id=owner_id, pickup={"day": day(-7 * week), "bales": LOAD})


with tempfile.TemporaryDirectory() as folder:
    with server(folder) as farmer:
        farmer.call("seasons/open", zone="UTC", bales=30_000, terms={"ends_on": day(60), "notice": ""})
        for n in range(OWNERS):
            farmer.call("people/invite", name=f"Owner {n}", email=f"owner{n}@example.com", role="owner")
        owners = [person["id"] for person in farmer.call("people/list") if person["role"] == "owner"]
        with ThreadPoolExecutor(8) as pool:
            list(pool.map(lambda owner_id: collect_weekly(farmer, owner_id), owners))

    with server(folder) as farmer:
        barn = farmer.call("barn/summary")
        assert (barn["in_barn"], barn["uncollected"]) == (16_000, 11_000), barn

        started = time.monotonic()
        entries = farmer.call("order_book/entries")
        print(f"The order book took {time.monotonic() - started:.3f} s.")

        # Each feeds a bale a day, and there are 194 days from their first load through the end.
        outlooks = [entry["forecast"]["outlook"] for entry in entries]
        assert outlooks == [{"lasts": 56}] * OWNERS, outlooks[0]
