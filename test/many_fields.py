#!/usr/bin/env python3
"""Times the queries that read fields, in a community of 3,000, with and without harvests."""
import sys
from functools import partial

from server import running
from settlement import VARIETIES, ZONES, in_parallel, settle
from timing import timed, within

PLANTINGS_EACH = 30
FIELD_COUNTS = [30, 330, 660, 660, 660, 660]  # by family
TIMED_FAMILIES, LOST_FIELDS = 2, 10
MOST_SECONDS = 0.5

# Filling the other families' fields too takes minutes, so only slow/full_fields.sh asks for that.
OTHERS_PLANTINGS = PLANTINGS_EACH if "--full" in sys.argv else 1


def plant_fields():
    admin, families, zones, varieties = settle(len(FIELD_COUNTS))
    owners = [family for family, count in zip(families, FIELD_COUNTS) for _ in range(count)]

    def add_field(number):
        family = owners[number]
        field = family.call("farm/add_field", details={"name": f"Field {number}", "capacity": 400})
        is_timed = family in families[:TIMED_FAMILIES]
        for i in range(PLANTINGS_EACH if is_timed else OTHERS_PLANTINGS):
            variety = varieties[(number * 7 + i) % VARIETIES]
            family.call("farm/plant", id=field, variety_id=variety, count=10)
        return {"field_id": field, "zone_id": None}

    placements = in_parallel(add_field, range(len(owners)))
    for number, zone in enumerate(zones):
        admin.call("zones/place", seen=placements[number::ZONES], zone_id=zone)
    return admin, families, varieties[0]


def check_queries(admin, families, variety, empty_count):
    quickly = partial(within, MOST_SECONDS)
    quickly(admin, "zones/grouping")
    for family, count in zip(families, FIELD_COUNTS[:TIMED_FAMILIES]):
        for export in ["varieties/list", "risk/by_zone", "suggestions/advice"]:
            quickly(family, export)
        quickly(family, "replanting/harvest")
        quickly(family, "seed_back/list")
        quickly(family, "varieties/one", id=variety)
        quickly(family, "keepers/of_variety", variety_id=variety)
        sizes = [len(field["plantings"]) for field in quickly(family, "farm/fields")]
        assert sizes == [0] * empty_count + [PLANTINGS_EACH] * (count - empty_count)


def next_season(admin, families):
    """The timed families lose their first fields, and then every field is planted the same again."""
    plans = [(family, family.call("farm/fields")) for family in families]
    for family, fields in plans[:TIMED_FAMILIES]:
        for field in fields[:LOST_FIELDS]:
            dead = [{"variety_id": it["variety"]["id"], "count": 10} for it in field["plantings"]]
            family.call("farm/report_loss", id=field["id"], season=0, dead=dead)

    timed(admin, "seasons/close", number=0, name="First")
    for family, fields in plans:
        replan = lambda field: family.call("farm/replan", id=field["id"], keeps_plantings=True)
        in_parallel(replan, fields)


def main():
    with running():
        admin, families, variety = plant_fields()
        check_queries(admin, families, variety, 0)
        next_season(admin, families)
        check_queries(admin, families, variety, LOST_FIELDS)


main()
