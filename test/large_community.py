#!/usr/bin/env python3
"""Fills the built server with a large community, and checks and times its queries and screens."""
from chromium import Tab
from server import Client, running
from settlement import VARIETIES, ZONES, in_parallel, settle
from timing import stopwatch, timed

FAMILIES, FIELDS_EACH, PLANTINGS_EACH = 10, 30, 30

# The first RARE varieties are each in one field, and the rest are shared around.
RARE = 600

PHONE = {"width": 390, "height": 800, "deviceScaleFactor": 1, "mobile": True}
TABLE_PAGE = 25


def add_field(admin, family, number, varieties, zones):
    field = family.call("farm/add_field", details={"name": f"Field {number}", "capacity": 400})
    rare, common = varieties[2 * number : 2 * number + 2], varieties[RARE:]
    shared = [common[(number * 7 + i) % len(common)] for i in range(PLANTINGS_EACH - 2)]
    for variety in rare + shared:
        family.call("farm/plant", id=field, variety_id=variety, count=10)
    family.call("seed/offer", variety_id=rare[0], spare=20)
    placement = {"field_id": field, "zone_id": None}
    admin.call("zones/place", seen=[placement], zone_id=zones[number % ZONES])


def plan_two_seasons():
    admin, families, zones, varieties = settle(FAMILIES)

    def farm(number):
        add_field(admin, families[number % FAMILIES], number, varieties, zones)

    in_parallel(farm, range(FAMILIES * FIELDS_EACH))

    # Visitors see a closed season, so the same plan and offers are made twice. Its name is the
    # widest there is.
    admin.call("seasons/close", number=0, name="W" * 60)
    for family in families:
        for field in family.call("farm/fields"):
            family.call("farm/replan", id=field["id"], keeps_plantings=True)
        for lapsed in family.call("seed/offered_before"):
            family.call("seed/offer", variety_id=lapsed["offer"]["variety"]["id"], spare=20)
    return admin, families[0]


def check_queries(family):
    standings = [entry["standing"] for entry in timed(family, "varieties/list")]
    assert (standings.count("one_zone"), standings.count("protected")) == (RARE, VARIETIES - RARE)
    assert [len(zone["lost"]) for zone in timed(family, "risk/by_zone")] == [RARE // ZONES] * ZONES
    advice = timed(family, "suggestions/advice")
    assert [suggestion["count"] for suggestion in advice["suggestions"]] == [10] * (RARE // 2)
    assert len(advice["without_seed"]) == RARE // 2
    assert len(timed(family, "farm/fields")) == FIELDS_EACH


def check_screen(tab, who, path, rows, count):
    """Times a screen until it has drawn its rows, which have to fit the phone."""
    with stopwatch(path):
        tab.show(who, path, rows, count)
    assert tab.page_width() <= PHONE["width"], path


def check_screens(tab, admin, family):
    tab.send("Emulation.setDeviceMetricsOverride", **PHONE)
    check_screen(tab, Client(), "/", ".shelf li", 2 * 24)
    assert tab.texts(".stats dd") == [f"{RARE}", f"{VARIETIES - RARE}", "0"]
    check_screen(tab, Client(), "/varieties", "tbody a", TABLE_PAGE)
    check_screen(tab, admin, "/zones", "tbody tr", TABLE_PAGE)
    assert tab.texts("article .muted") == [f"{FAMILIES * FIELDS_EACH // ZONES} fields"] * ZONES
    check_screen(tab, family, "/", ".outcome li", RARE // ZONES)
    assert tab.texts(".stats dd") == [f"{RARE}", f"{VARIETIES - RARE}", "0"]
    check_screen(tab, family, "/fields", "article li", FIELDS_EACH * PLANTINGS_EACH)

    # Following one suggestion has every other worked out and drawn again.
    check_screen(tab, family, "/suggestions", "article", RARE // 2)
    assert len(tab.texts("[aria-label='Waiting for seed'] li")) == RARE // 2
    with stopwatch("following a suggestion"):
        tab.click("article button")
        tab.wait_for("article", RARE // 2 - 1)


def check_total(tab):
    """The total and the excess have to show wherever the list is scrolled to."""
    tab.evaluate("document.querySelector('dialog .amount').select()")
    with stopwatch("changing a number"):
        tab.send("Input.insertText", text="9")
        tab.wait_for("dialog .total .danger", 1)
    assert tab.texts("dialog .total") == [f"{VARIETIES + 8:,} ticked 8 too many"]
    for place in ["h2", "li:nth-child(650)", ".primary"]:
        tab.evaluate(f"document.querySelector('dialog {place}').scrollIntoView()")
        assert tab.is_in_sight("dialog .total strong"), place
    tab.evaluate("document.querySelector('dialog .amount').select()")
    tab.send("Input.insertText", text="1")
    tab.wait_for("dialog .total .danger", 0)


def check_whole_catalog(tab, admin):
    """Harvests every variety from one field, plants them all in one step, and loses them in one."""
    ids = [entry["variety"]["id"] for entry in admin.call("varieties/list")]
    field = admin.call("farm/add_field", details={"name": "W" * 60, "capacity": VARIETIES})
    in_parallel(lambda id: admin.call("farm/plant", id=field, variety_id=id, count=1), ids)
    admin.call("seasons/close", number=1, name="Second")

    check_screen(tab, admin, "/fields", "#to-plant li", VARIETIES)
    with stopwatch("planting a harvest"):
        tab.click("article > button")
        tab.wait_for("dialog li", VARIETIES)
        assert tab.evaluate("(d => d.scrollWidth <= d.clientWidth)(document.querySelector('dialog'))")
        check_total(tab)
        tab.click("dialog .primary")
        tab.wait_for("article > .list li", VARIETIES)

    dead = [{"variety_id": id, "count": 1} for id in ids]
    timed(admin, "farm/report_loss", id=field, season=2, dead=dead)
    check_screen(tab, admin, "/fields", ".losses li", VARIETIES)
    timed(admin, "seasons/close", number=2, name="Third")
    check_screen(tab, admin, "/seed", "#missed article", VARIETIES)


def check_lapsed_catalog(tab, admin):
    """Offers every variety, lets them all lapse, and clears them in one step."""
    ids = [entry["variety"]["id"] for entry in admin.call("varieties/list")]
    in_parallel(lambda id: admin.call("seed/offer", variety_id=id, spare=1_000_000), ids)
    field = admin.call("farm/add_field", details={"name": "Last", "capacity": 1})
    admin.call("farm/plant", id=field, variety_id=ids[0], count=1)
    timed(admin, "seasons/close", number=3, name="Fourth")
    assert timed(admin, "suggestions/advice")["suggestions"] == []
    timed(admin, "seed/offer", variety_id=ids[-1], spare=1)
    assert len(timed(admin, "seed/offered_before")) == VARIETIES - 1

    check_screen(tab, admin, "/seed", "#lapsed li", VARIETIES - 1)
    tab.click("#lapsed header button")
    tab.wait_for("dialog", 1)
    assert f"{VARIETIES - 1:,} offers will go" in tab.texts("dialog")[0]
    with stopwatch("clearing the lapsed offers"):
        tab.click("dialog .danger")
        tab.wait_for("#lapsed", 0)
    assert len(tab.texts("#offers li")) == 1


def main():
    with running():
        admin, family = plan_two_seasons()
        check_queries(family)
        with Tab() as tab:
            check_screens(tab, admin, family)
            check_whole_catalog(tab, admin)
            check_lapsed_catalog(tab, admin)


main()
