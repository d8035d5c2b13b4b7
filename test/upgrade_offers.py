#!/usr/bin/env python3
"""Tests the upgrade that made offers lapse, on data saved before it, with one closed season.

The build of commit 86c6e33 wrote before_lapsing.tar.gz. It has the community of `three_offers` in
src/community.tests, where family0 is Quispe and family1 is Mamani. Mamani made its offers before
the close and Quispe after it, and every field is planned again.
"""
import subprocess
from pathlib import Path

from server import running, signed_in

OFFERS = [("Leona", 6), ("Maki", 12), ("Ruki", 20)]


def offered_now_and_before():
    now, before = [], []
    for number in range(2):
        family = signed_in(f"family{number}@example.com")
        now += family.call("seed/offers")
        before += [lapsed["offer"] for lapsed in family.call("seed/offered_before")]
    return [[(it["variety"]["name"], it["spare"]) for it in offers] for offers in [now, before]]


def main():
    subprocess.run(["tar", "xzf", Path(__file__).with_name("before_lapsing.tar.gz")], check=True)
    with running():
        admin = signed_in("admin@example.com")
        assert offered_now_and_before() == [OFFERS, []]
        assert [it["count"] for it in admin.call("suggestions/advice")["suggestions"]] == [6, 10]

        admin.call("seasons/close", number=1, name="2027–28")
        assert offered_now_and_before() == [[], OFFERS]

    with running():
        assert offered_now_and_before() == [[], OFFERS]


main()
