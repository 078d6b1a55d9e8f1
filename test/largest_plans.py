#!/usr/bin/env python3
"""Gives owners the largest plans and the most loads, in the longest season, on the built server."""
import tempfile
from concurrent.futures import ThreadPoolExecutor

from farm import day, invite_owners, is_refused, open_season, server, timed

OWNERS, RESERVED, FIRST_DAY, LAST_DAY = 100, 10_000, -180, 540
LOADED_OWNERS, LOADS = 4, 1_000

# The rate is 100 bales a day until yesterday, and then 140.
CHANGES = [{"id": n, "day": day(40 * n), "rate": 980.0} for n in range(12)]
PLAN = {"counted_on": day(FIRST_DAY), "at_home": 18_000, "rate": 700.0, "changes": CHANGES}


def statement(farmer, owner_id):
    return farmer.call("reservations/statement", owner_id=owner_id)


def saving(farmer, owner_id, plan):
    """The arguments that the plan's form would send."""
    shown = statement(farmer, owner_id)["planning"]
    return {"seen": shown["version"], "change": {"was": shown.get("plan"), "now": plan}}


def set_up(farmer, owner_id, loads):
    farmer.call("reservations/reserve", seen=statement(farmer, owner_id)["holding"], bales=RESERVED)
    for n in range(loads // 2):
        farmer.call("loads/record", owner_id=owner_id, pickup={"day": day(-(n % 180)), "bales": 7})
        farmer.call("loads/request", owner_id=owner_id, bales=7, day=day(n % 20), note="")
    farmer.call("plans/save", **saving(farmer, owner_id, PLAN))


with tempfile.TemporaryDirectory() as folder:
    with server(folder) as farmer:
        open_season(farmer, OWNERS * RESERVED, day(LAST_DAY))
        owners = invite_owners(farmer, OWNERS)
        loads = [LOADS] * LOADED_OWNERS + [0] * (OWNERS - LOADED_OWNERS)
        with ThreadPoolExecutor(8) as pool:
            list(pool.map(lambda owner_id, count: set_up(farmer, owner_id, count), owners, loads))

        # The page stops these before they're sent, but any other caller can send them.
        thirteen = CHANGES + [{"id": 12, "day": day(1), "rate": 1.0}]
        for wrong in [
            {"at_home": -1}, {"at_home": 2.5}, {"at_home": 1_000_001},
            {"rate": 1000.0}, {"rate": 7.25}, {"rate": -0.1}, {"changes": thirteen},
        ]:
            assert is_refused(farmer, "plans/save", **saving(farmer, owners[0], PLAN | wrong)), wrong

    with server(folder) as farmer:
        assert statement(farmer, owners[0])["planning"]["plan"] == PLAN

        # Each has fed just what they counted, and needs 75,740 more for the 541 days from today.
        for entry in timed(farmer, "order_book/entries"):
            forecast = entry["by_plan"]
            assert forecast["outlook"] == {"runs_out": [day(71), 65_740]}, forecast
            assert forecast["at_home"] == entry["collected"], forecast

        low = timed(farmer, "order_book/pickups")["running_low"]
        assert {row["id"] for row in low} == set(owners[LOADED_OWNERS:])
