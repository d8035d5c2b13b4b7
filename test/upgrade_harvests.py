#!/usr/bin/env python3
"""Tests the upgrade that began to keep harvests, on data saved before it, just after a close.

The build of commit 637c6b5 wrote before_harvests.tar.gz. It has the community of `three_fields` in
src/community.tests, where family0 is Quispe and family1 is Mamani.
"""
import subprocess
from pathlib import Path

from server import running, signed_in


def marks(family):
    return [entry.get("mark") for entry in family.call("varieties/list")]


def counts(plantings):
    return {planting["variety"]["name"]: planting["count"] for planting in plantings}


def main():
    subprocess.run(["tar", "xzf", Path(__file__).with_name("before_harvests.tar.gz")], check=True)
    with running():
        quispe, mamani = signed_in("family0@example.com"), signed_in("family1@example.com")
        assert marks(quispe) == [None] * 4
        for family in [quispe, mamani]:
            assert family.call("replanting/harvest") == {"sources": [], "waiting": []}

        quispe.call("farm/replan", id=quispe.call("farm/fields")[0]["id"], keeps_plantings=True)
        assert counts(quispe.call("farm/fields")[0]["plantings"]) == {"Leona": 8, "Ruki": 5}

        signed_in("admin@example.com").call("seasons/close", number=1, name="2027–28")
        [pampa] = quispe.call("replanting/harvest")["sources"]
        assert (pampa["name"], counts(pampa["crops"])) == ("Pampa", {"Leona": 8, "Ruki": 5})
        assert marks(quispe) == [None, "not_replanted", None, "not_replanted"]


main()
