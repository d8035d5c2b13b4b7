#!/usr/bin/env python3
"""Opens each screen on a narrow phone in Spanish, and checks that names fit and can be read."""
from collections import namedtuple

from chromium import Tab
from server import Client, invite, running, signed_in, wait_for

PHONE = {"width": 360, "height": 740, "deviceScaleFactor": 1, "mobile": True}

# Ordinary names, words that only just fit on a line, and the longest names that are allowed.
Names = namedtuple("Names", "family variety place")
NAMES = [
    Names("Familia Mamani Huillca de Pampallaqta", "Qhachun Waqachi", "Hatun Pampa"),
    Names("Wamanchumpiwillkakunapaq Ayllu", "Qhachunwaqachikuna", "Pampallaqtamantakunapaq"),
    Names("W" * 100, "W" * 60, "M" * 60),
]

# Lists each word that's cut off, or broken though it would fit on a line of its own. Such a line is
# as wide as the word's row, card or dialog, less a variety's picture or a button's padding.
FAULTY_WORDS = r"""(() => {
    const ALLOWANCE = 56, faults = [];
    const root = document.querySelector('dialog[open]') ?? document.body;
    const texts = document.createTreeWalker(root, NodeFilter.SHOW_TEXT);
    while (texts.nextNode()) {
        const text = texts.currentNode, parent = text.parentElement;
        if (!parent.checkVisibility() || parent.closest('.sr-only, thead, .brand')) continue;
        const row = parent.closest('li, tr, article, dialog, .portrait, .terrace, main, body');
        const style = getComputedStyle(row);
        const line = row.clientWidth - parseFloat(style.paddingLeft) - parseFloat(style.paddingRight);
        const frame = (parent.closest('button') ?? row).getBoundingClientRect();
        for (const word of text.data.matchAll(/[\p{L}\p{N}']+/gu)) {
            const range = new Range();
            range.setStart(text, word.index);
            range.setEnd(text, word.index + word[0].length);
            const pieces = [...range.getClientRects()];
            const spills = it => it.left < Math.max(frame.left, 0) - 1
                || it.right > Math.min(frame.right, screen.width) + 1
                || it.top + it.height / 2 < frame.top || it.top + it.height / 2 > frame.bottom;
            const width = pieces.reduce((sum, it) => sum + it.width, 0);

            // A dialog scrolls, so its words may lie below its edge and still be reached. They're
            // only cut off if it has to scroll sideways. A button's words must stay in the button.
            const scrollsWithDialog = row.tagName == 'DIALOG' && !parent.closest('button');
            if (scrollsWithDialog ? row.scrollWidth > row.clientWidth : pieces.some(spills)) {
                faults.push(`${word[0]} is cut off`);
            } else if (pieces.length > 1 && width <= line - ALLOWANCE) {
                faults.push(`${word[0]} is broken`);
            }
        }
    }
    return [...new Set(faults)];
})()"""

faults = []


def check(tab, place):
    found = tab.evaluate(FAULTY_WORDS)
    if (width := tab.page_width()) != PHONE["width"]:
        found.append(f"the screen is {width} wide")
    if tab.evaluate("document.querySelector('nav').getBoundingClientRect().bottom") > PHONE["height"]:
        found.append("the navigation is out of sight")
    faults.extend(f"{place}: {fault}" for fault in found)


def open_form(tab, button):
    """The server draws the screen, and a script's click does nothing until the page takes over."""
    wait_for(lambda: tab.texts("dialog") or tab.click(button))


def rename(admin, email, name):
    person = next(it for it in admin.call("people/list") if it["email"] == email)
    admin.call("people/rename", id=person["id"], change={"was": person["name"], "now": name})


class Community:
    """Two families with a field each, in two zones, and five varieties."""

    def __init__(self, admin, number, names):
        self.admin, self.names = admin, names
        self.quispe, self.pampa = self.add_family(2 * number, "A")
        self.mamani, self.wayqo = self.add_family(2 * number + 1, "B")
        self.varieties = [
            self.add_variety(name_with(names.variety, ending))
            for ending in ["", "B", "C", "D", "E"]
        ]

    def add_variety(self, name):
        return self.admin.call("varieties/add", description={"name": name, "notes": " ".join([name] * 8)})

    def add_family(self, number, ending):
        family = invite(self.admin, number)
        rename(self.admin, f"family{number}@example.com", self.names.family)
        name = name_with(self.names.place, ending)
        zone = self.admin.call("zones/add", details={"name": name, "altitude": 4000})
        field = family.call("farm/add_field", details={"name": name, "capacity": 1_000_000})
        self.admin.call("zones/place", seen=[{"field_id": field, "zone_id": None}], zone_id=zone)
        return family, field

    def ask(self, variety, spare, count):
        offer = self.mamani.call("seed/offer", variety_id=variety, spare=spare)
        return self.quispe.call("handovers/ask", offer_id=offer, field_id=self.pampa, count=count)

    def fill_every_list(self):
        """Quispe has lost two varieties, and Mamani's seed is suggested, asked for and lapsed."""
        asked, suggested, lapsed, not_offered, handed_over = self.varieties
        for variety in self.varieties:
            self.mamani.call("farm/plant", id=self.wayqo, variety_id=variety, count=100_000)
        for variety in [suggested, not_offered]:
            self.quispe.call("farm/plant", id=self.pampa, variety_id=variety, count=5)
            dead = [{"variety_id": variety, "count": 5}]
            self.quispe.call("farm/report_loss", id=self.pampa, season=self.season(), dead=dead)
        self.ask(lapsed, 1_000_000, 100_000)
        request = self.ask(handed_over, 1_000_000, 100_000)
        self.mamani.call("handovers/step", seen={"id": request, "stage": "asked"}, to="given")

        self.admin.call("seasons/close", number=self.season(), name=self.names.place)
        self.quispe.call("farm/replan", id=self.pampa, keeps_plantings=True)
        self.mamani.call("farm/replan", id=self.wayqo, keeps_plantings=True)
        self.ask(asked, 120, 10)
        self.mamani.call("seed/offer", variety_id=suggested, spare=1_000_000)

    def season(self):
        return len(self.admin.call("seasons/past"))


def name_with(name, ending):
    return name[: 60 - len(ending)] + ending


def check_screens(tab, community):
    variety = f"/varieties/{community.varieties[0]}"
    for who in [community.quispe, community.mamani]:
        for path in ["/", "/suggestions", "/fields", "/seed", "/varieties", variety, "/account"]:
            tab.show(who, path, language="es")
            check(tab, path)
    for who, paths in [(community.admin, ["/zones", "/people"]), (Client(), ["/", "/varieties"])]:
        for path in paths + [variety]:
            tab.show(who, path, language="es")
            check(tab, path)

    tab.show(community.mamani, "/seed", language="es")
    open_form(tab, "#lapsed li > button")
    check(tab, "the form that offers seed again")

    tab.show(community.quispe, f"/varieties/{community.varieties[1]}", language="es")
    assert tab.texts("#spare button")[0].startswith("Pedir semilla")
    open_form(tab, "#spare button")
    check(tab, "the form that asks for seed")
    assert tab.texts("dialog .primary")[0].startswith("Pedir semilla")
    tab.evaluate("document.querySelector('dialog [name=count]').focus()")
    tab.send("Input.insertText", text="1")
    tab.click("dialog .primary")
    tab.wait_for(".toast", 1)
    check(tab, "the news that seed was asked for")


def main():
    with running(), Tab() as tab:
        tab.send("Emulation.setDeviceMetricsOverride", **PHONE)
        tab.send("Emulation.setTouchEmulationEnabled", enabled=True)
        admin = signed_in("admin@example.com")
        for number, names in enumerate(NAMES):
            community = Community(admin, number, names)
            community.fill_every_list()
            check_screens(tab, community)
    if faults:
        raise SystemExit("\n".join(dict.fromkeys(faults)))


main()
