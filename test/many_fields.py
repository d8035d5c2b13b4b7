#!/usr/bin/env python3
"""Times the queries that read fields, in a community of 3,000, with and without harvests."""
import sys
import time
from concurrent.futures import ThreadPoolExecutor

from server import invite, running, signed_in

VARIETIES, ZONES, PLANTINGS_EACH = 1300, 12, 30
FIELD_COUNTS = [30, 330, 660, 660, 660, 660]  # by family
TIMED_FAMILIES, LOST_FIELDS = 2, 10
MOST_SECONDS = 0.5

# Filling the other families' fields too takes minutes, so only slow/full_fields.sh asks for that.
OTHERS_PLANTINGS = PLANTINGS_EACH if "--full" in sys.argv else 1


def settle():
    admin = signed_in("admin@example.com")
    families = [invite(admin, number) for number in range(len(FIELD_COUNTS))]
    zones = [
        admin.call("zones/add", details={"name": f"Zone {n}", "altitude": 3400 + 90 * n})
        for n in range(ZONES)
    ]
    owners = [family for family, count in zip(families, FIELD_COUNTS) for _ in range(count)]

    def add_variety(number):
        return admin.call("varieties/add", description={"name": f"Variety {number}"})

    def add_field(number):
        family = owners[number]
        field = family.call("farm/add_field", details={"name": f"Field {number}", "capacity": 400})
        is_timed = family in families[:TIMED_FAMILIES]
        for i in range(PLANTINGS_EACH if is_timed else OTHERS_PLANTINGS):
            variety = varieties[(number * 7 + i) % VARIETIES]
            family.call("farm/plant", id=field, variety_id=variety, count=10)
        return {"field_id": field, "zone_id": None}

    with ThreadPoolExecutor(8) as pool:
        varieties = list(pool.map(add_variety, range(VARIETIES)))
        placements = list(pool.map(add_field, range(len(owners))))
    for number, zone in enumerate(zones):
        admin.call("zones/place", seen=placements[number::ZONES], zone_id=zone)
    return admin, families, varieties[0]


def quickly(who, export, **arguments):
    """Takes the best of three, to leave out a moment when the machine was busy."""
    times = []
    for _ in range(3):
        start = time.monotonic()
        answer = who.call(export, **arguments)
        times.append(time.monotonic() - start)
    print(f"{export}: {1000 * min(times):.0f} ms")
    assert min(times) < MOST_SECONDS, f"{export} took {min(times):.1f} s"
    return answer


def check_queries(admin, families, variety, empty_count):
    quickly(admin, "zones/grouping")
    for family, count in zip(families, FIELD_COUNTS[:TIMED_FAMILIES]):
        for export in ["varieties/list", "risk/by_zone", "suggestions/advice"]:
            quickly(family, export)
        quickly(family, "replanting/harvest")
        quickly(family, "seed_back/list")
        quickly(family, "varieties/one", id=variety)
        quickly(family, "keepers/of_variety", variety_id=variety)
        sizes = [len(field["plantings"]) for field in quickly(family, "farm/fields")]
        assert sizes == [0] * empty_count + [PLANTINGS_EACH] * (count - empty_count)


def next_season(admin, families):
    """The timed families lose their first fields, and then every field is planted the same again."""
    plans = [(family, family.call("farm/fields")) for family in families]
    for family, fields in plans[:TIMED_FAMILIES]:
        for field in fields[:LOST_FIELDS]:
            dead = [{"variety_id": it["variety"]["id"], "count": 10} for it in field["plantings"]]
            family.call("farm/report_loss", id=field["id"], season=0, dead=dead)

    start = time.monotonic()
    admin.call("seasons/close", number=0, name="First")
    print(f"seasons/close: {1000 * (time.monotonic() - start):.0f} ms")

    with ThreadPoolExecutor(8) as pool:
        for family, fields in plans:
            replan = lambda field: family.call("farm/replan", id=field["id"], keeps_plantings=True)
            list(pool.map(replan, fields))


def main():
    with running():
        admin, families, variety = settle()
        check_queries(admin, families, variety, 0)
        next_season(admin, families)
        check_queries(admin, families, variety, LOST_FIELDS)


main()
