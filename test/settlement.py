"""The start of a large community, for the scripts beside this."""
from concurrent.futures import ThreadPoolExecutor

from server import invite, signed_in

VARIETIES, ZONES = 1300, 12


def in_parallel(work, items):
    with ThreadPoolExecutor(8) as pool:
        return list(pool.map(work, items))


def settle(family_count):
    """Returns the admin, the families, and the ids of the zones and varieties. Nobody has a field."""
    admin = signed_in("admin@example.com")
    families = [invite(admin, number) for number in range(family_count)]
    zones = [
        admin.call("zones/add", details={"name": f"Zone {n}", "altitude": 3400 + 90 * n})
        for n in range(ZONES)
    ]

    def add_variety(number):
        return admin.call("varieties/add", description={"name": f"Variety {number}"})

    return admin, families, zones, in_parallel(add_variety, range(VARIETIES))
