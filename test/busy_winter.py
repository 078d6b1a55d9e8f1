#!/usr/bin/env python3
"""Runs a large farm's winter, a recount and late entries through the built server.

It's killed after each.
"""
import tempfile
from concurrent.futures import ThreadPoolExecutor

from farm import day, invite_owners, is_refused, open_season, server, timed

OWNERS, WEEKS, LOAD, RESERVED = 100, 20, 7, 250


def collect_weekly(farmer, owner_id):
    holding = farmer.call("reservations/statement", owner_id=owner_id)["holding"]
    farmer.call("reservations/reserve", seen=holding, bales=RESERVED)
    for week in range(WEEKS):
        farmer.call("loads/record", owner_id=owner_id, pickup={"day": day(-7 * week), "bales": LOAD})


with tempfile.TemporaryDirectory() as folder:
    with server(folder) as farmer:
        open_season(farmer, 30_000, day(60))
        owners = invite_owners(farmer, OWNERS)
        with ThreadPoolExecutor(8) as pool:
            list(pool.map(lambda owner_id: collect_weekly(farmer, owner_id), owners))

    with server(folder) as farmer:
        barn = farmer.call("barn/summary")
        assert (barn["in_barn"], barn["uncollected"]) == (16_000, 11_000), barn

        entries = timed(farmer, "order_book/entries")

        # Each feeds a bale a day, and there are 194 days from their first load through the end.
        outlooks = [entry["forecast"]["outlook"] for entry in entries]
        assert outlooks == [{"lasts": 56}] * OWNERS, outlooks[0]

        # With the 14,000 collected, this is the largest count. The page stops most of the wrong
        # ones before they're sent, but any other caller can send them.
        largest = {"seen": {"season": 1, "in_barn": 16_000}, "bales": 986_000, "note": "🐴" * 500}
        for bales in [None, -1, 2.5, 10_999, 986_001, 1_000_001, 2**63 - 1]:
            assert is_refused(farmer, "barn/recount", **largest | {"bales": bales}), bales
        assert is_refused(farmer, "barn/recount", **largest | {"note": "x" * 501})

        download = farmer.get("/loads.csv")
        timed(farmer, "barn/recount", **largest)

    with server(folder) as farmer:
        barn = farmer.call("barn/summary")
        assert (barn["in_barn"], barn["uncollected"]) == (986_000, 11_000), barn
        log = [(line.get("counted"), line["change"], line["note"]) for line in barn["log"]]
        assert log == [(986_000, 970_000, largest["note"]), (None, 30_000, "Opening count")], log
        assert farmer.get("/loads.csv") == download

        # With nothing to warn of, this has to read every load.
        assert timed(farmer, "barn/doubtful_recount") is None

        # Each of these is dated before the last, and is marked after it.
        late = owners[:20]
        for n, owner_id in enumerate(late):
            farmer.call("loads/record", owner_id=owner_id, pickup={"day": day(-1 - n), "bales": 1})

    with server(folder) as farmer:
        assert farmer.call("barn/doubtful_recount") == barn["log"][0]["day"]
        listed = farmer.call("order_book/pickups")["collected"]
        assert [row["load"]["owner_id"] for row in listed] == late[::-1][:15], listed
