#!/usr/bin/env python3
"""Opens data that was saved by the last build in which every lot went whole.

Red Mesa has an open lot of 120 joints, with a Gannet request for $162,000 and a bid of $170,000.
Its lot of 6 valves was sold for $4,000, after a request was declined and the bid was changed.
"""
import pathlib
import shutil
import tarfile

from built_server import eventually, running, signed_in

CASING, VALVES = "FSTS-ZDNQ", "TXPP-5HTS"
SOLD_AT = "2027-01-09T10:33:27.125Z"


def entries(page, *fields):
    return [tuple(entry.get(field) for field in fields) for entry in page["entries"]]


def savings(keeper):
    payoffs = [release["payoff"] for release in keeper.call("savings/ledger")]
    return [(payoff["circle"], payoff["amount"]) for payoff in payoffs]


def unpack():
    shutil.rmtree("data", ignore_errors=True)
    with tarfile.open(pathlib.Path(__file__).with_name("whole_lots.tar.gz")) as archive:
        archive.extractall()


unpack()
with running():
    sam = eventually(lambda: signed_in("sam"))
    valves = sam.call("listings/one", id=VALVES)
    assert entries(valves, "fate", "amount") == [("declined", 9_000), ("taken_back", 3_000), ("accepted", 4_000)]
    assert valves["entries"][0]["verdict"]["words"] == "Wrong class"
    assert valves["entries"][2]["verdict"] == {"by": "sam", "at": SOLD_AT, "words": "Gate 2"}
    assert valves["closed_at"] == SOLD_AT
    [sale] = sam.call("savings/ledger")
    assert sale["payoff"]["at"] == SOLD_AT
    assert (sale["particulars"]["quantity"], sale["particulars"]["unit"]) == (6, "units")
    assert sale["particulars"]["category"] == "valve"
    assert savings(sam) == [("dealers", 4_000)]

    casing = sam.call("listings/one", id=CASING)
    assert entries(casing, "author", "place", "amount") == [("gus", 1, 162_000), ("dee", 2, 170_000)]
    assert entries(casing, "want") == [({"quantity": 120, "takes_fewer": False},)] * 2
    assert (casing["left"], valves["left"]) == (120, 0)
    sam.call("decisions/release", id=CASING, number=0, quantity=120, note="")

# The log now has rows of both kinds.
with running():
    sam = eventually(lambda: signed_in("sam"))
    casing = sam.call("listings/one", id=CASING)
    assert entries(casing, "fate") == [("accepted",), ("outranked",)] and "closed_at" in casing
    assert casing["entries"][0]["got"] == {"quantity": 120, "amount": 162_000}
    assert sorted(savings(sam)) == [("company", 162_000), ("dealers", 4_000)]

# Those responses recorded no item. They go by the listing as it was found, even after an edit.
unpack()
with running():
    sam = eventually(lambda: signed_in("sam"))
    for number in range(2):
        sam.call("decisions/decline", id=CASING, number=number, reason="It's being measured")
    casing = sam.call("listings/one", id=CASING)
    assert entries(casing, "unit", "is_from_before_edit") == [("joints", False)] * 2
    in_feet = casing["item"] | {"quantity": 4_800, "unit": "feet"}
    sam.call("listings/update", id=CASING, change={"was": casing["item"], "now": in_feet})

with running():
    casing = eventually(lambda: signed_in("sam")).call("listings/one", id=CASING)
    assert casing["item"] == in_feet
    assert entries(casing, "unit", "is_from_before_edit") == [("joints", True)] * 2
