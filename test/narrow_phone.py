#!/usr/bin/env python3
"""Opens screens on a narrow phone in Spanish, and checks that names fit and can be read."""
from chromium import Tab
from server import URL, invite, running, signed_in

PHONE = {"width": 360, "height": 740, "deviceScaleFactor": 1, "mobile": True}

# Lists each word that's cut off, or broken though it would fit on a line of its own. Such a line is
# as wide as the word's row, card or dialog, less a variety's picture or a button's padding.
FAULTY_WORDS = r"""(() => {
    const ALLOWANCE = 56, faults = [];
    const root = document.querySelector('dialog[open]') ?? document.body;
    const texts = document.createTreeWalker(root, NodeFilter.SHOW_TEXT);
    while (texts.nextNode()) {
        const text = texts.currentNode, parent = text.parentElement;
        if (!parent.checkVisibility() || parent.closest('.sr-only, thead, .brand')) continue;
        const row = parent.closest('li, tr, article, dialog, .portrait, .terrace, main, body');
        const style = getComputedStyle(row);
        const line = row.clientWidth - parseFloat(style.paddingLeft) - parseFloat(style.paddingRight);
        const frame = (parent.closest('button') ?? row).getBoundingClientRect();
        for (const word of text.data.matchAll(/[\p{L}\p{N}']+/gu)) {
            const range = new Range();
            range.setStart(text, word.index);
            range.setEnd(text, word.index + word[0].length);
            const pieces = [...range.getClientRects()];
            const spills = it => it.left < Math.max(frame.left, 0) - 1
                || it.right > Math.min(frame.right, screen.width) + 1
                || it.top + it.height / 2 < frame.top || it.top + it.height / 2 > frame.bottom;
            const width = pieces.reduce((sum, it) => sum + it.width, 0);
            if (row.tagName != 'DIALOG' || parent.closest('button')
                ? pieces.some(spills) : row.scrollWidth > row.clientWidth) {
                faults.push(`${word[0]} is cut off`);
            } else if (pieces.length > 1 && width <= line - ALLOWANCE) {
                faults.push(`${word[0]} is broken`);
            }
        }
    }
    return [...new Set(faults)];
})()"""

faults = []


def check(tab, place):
    found = tab.evaluate(FAULTY_WORDS)
    if (width := tab.evaluate("document.documentElement.scrollWidth")) != PHONE["width"]:
        found.append(f"the screen is {width} wide")
    if tab.evaluate("document.querySelector('nav').getBoundingClientRect().bottom") > PHONE["height"]:
        found.append("the navigation is out of sight")
    faults.extend(f"{place}: {fault}" for fault in found)


def show(tab, who, path):
    tab.send("Page.navigate", url="about:blank")
    tab.wait_for("main", 0)
    tab.send("Network.clearBrowserCookies")
    for cookie in who.jar:
        tab.send("Network.setCookie", url=URL, name=cookie.name, value=cookie.value)
    tab.send("Page.navigate", url=f"{URL}{path}?lang=es")
    tab.wait_for("main h1", 1)


def add_field(admin, family, name, zone):
    field = family.call("farm/add_field", details={"name": name, "capacity": 50})
    admin.call("zones/place", seen=[{"field_id": field, "zone_id": None}], zone_id=zone)
    return field


def rename(admin, email, name):
    person = next(it for it in admin.call("people/list") if it["email"] == email)
    admin.call("people/rename", id=person["id"], change={"was": person["name"], "now": name})


def check_an_offer_that_is_asked_for(tab, admin, family_name, variety_name, number):
    quispe, mamani = invite(admin, 2 * number), invite(admin, 2 * number + 1)
    rename(admin, f"family{2 * number + 1}@example.com", family_name)
    zone = admin.call("zones/add", details={"name": f"Zone {number}", "altitude": 4000})
    variety = admin.call("varieties/add", description={"name": variety_name})
    offer = mamani.call("seed/offer", variety_id=variety, spare=120)
    pampa = add_field(admin, quispe, "Pampa", zone)
    quispe.call("handovers/ask", offer_id=offer, field_id=pampa, count=10)

    show(tab, quispe, f"/varieties/{variety}")
    check(tab, "the variety")
    assert tab.texts("#spare button")[0].startswith("Pedir semilla")
    tab.click("#spare button")
    tab.wait_for("dialog", 1)
    check(tab, "the form that asks for seed")
    assert tab.texts("dialog .primary")[0].startswith("Pedir semilla")
    show(tab, mamani, "/seed")
    check(tab, "the giver's Seed")


def main():
    with running(), Tab() as tab:
        tab.send("Emulation.setDeviceMetricsOverride", **PHONE)
        admin = signed_in("admin@example.com")
        names = [("Familia Mamani Huillca de Pampallaqta", "Qhachun Waqachi"), ("W" * 100, "W" * 60)]
        for number, (family, variety) in enumerate(names):
            check_an_offer_that_is_asked_for(tab, admin, family, variety, number)
    if faults:
        raise SystemExit("\n".join(faults))


main()
