#!/usr/bin/env python3
"""Runs the built server at the size of a large company, and checks its totals and its speed."""
import collections
import csv
import time

from built_server import URL, eventually, invited, running, signed_in

LISTINGS = 1_000
LONGEST_NOTE = "𝄞" * 2_000


def timed(person, export, **arguments):
    start = time.monotonic()
    result = person.call(export, **arguments)
    seconds = time.monotonic() - start
    print(f"{export}: {seconds * 1000:.0f} ms")
    assert seconds < 5, "that's too slow for a screen"
    return result


def run():
    admin = eventually(lambda: signed_in("admin"))
    field = admin.call("oil_fields/add", field={"name": "Red Mesa", "division": "Permian"})
    keeper = invited(admin, "sam", {"storekeeper": field})
    engineer = invited(admin, "eve", {"engineer": field})
    dealer = invited(admin, "dee", {"dealer": "Dee Salvage"})

    # Every other listing is released, for the largest amount that's allowed.
    for number in range(LISTINGS):
        item = {"title": f"Pump {number}", "category": "pump", "condition": "used", "description": LONGEST_NOTE}
        offer = {"item": item, "field_days": 0, "company_days": 0}
        listing_id = keeper.call("listings/add", field_id=field, offer=offer)
        engineer.respond(listing_id, 1_000_000_000, "A new pump")
        if number % 2 == 0:
            keeper.call("decisions/release", id=listing_id, number=0, quantity=1, note="")

    for _ in range(20):
        dealer.respond(listing_id, 100, LONGEST_NOTE)

    assert len(timed(keeper, "listings/one", id=listing_id)["entries"]) == 21
    assert timed(keeper, "marks/list", id=listing_id) == []
    assert sum(timed(dealer, "board/browse", search="", category=None, page=1)["counts"]) == LISTINGS / 2
    assert len(timed(dealer, "board/browse", search="pump 901", category=None, page=1)["cards"]) == 1
    assert timed(keeper, "yard/to_decide") == LISTINGS / 2
    assert len(timed(keeper, "yard/list", is_closed=False)["rows"]) == LISTINGS / 2
    assert len(timed(engineer, "sent/list")) == LISTINGS
    assert sum(release["payoff"]["amount"] for release in timed(admin, "savings/ledger")) == LISTINGS / 2 * 1e9

    # The largest lot is shared as finely as one person may, and the rest goes for a share of the largest bid.
    offer["item"] |= {"quantity": 1_000_000, "unit": "feet", "category": "pipe"}
    listing_id = keeper.call("listings/add", field_id=field, offer=offer)
    dealer.respond(listing_id, 1_000_000_000, LONGEST_NOTE, quantity=1_000_000, takes_fewer=True)
    for number in range(1, 21):
        engineer.respond(listing_id, 1_000_000_000, "A" + LONGEST_NOTE[1:])  # It needs a letter.
        keeper.call("decisions/release", id=listing_id, number=number, quantity=1, note=LONGEST_NOTE)

    timed(keeper, "decisions/release", id=listing_id, number=0, quantity=999_980, note=LONGEST_NOTE)
    [row] = [row for row in timed(keeper, "yard/list", is_closed=True)["rows"] if row["id"] == listing_id]
    assert (row["releases"], row["total"]) == (21, 20_999_980_000)
    assert len(timed(engineer, "sent/list")) == LISTINGS + 20
    assert len(timed(admin, "savings/ledger")) == LISTINGS / 2 + 21
    with admin.opener.open(f"{URL}/savings.csv", timeout=5) as reply:
        sheet = csv.DictReader(reply.read().decode("utf-8-sig").splitlines())
    assert collections.Counter(row["Kind"] for row in sheet) == {"Pump": LISTINGS / 2, "Pipe": 21}


with running():
    run()
