#!/usr/bin/env python3
"""Copies the largest day that the limits allow, with names of 100 bytes, in several shapes. It reads
the copies back after a kill, and then has each day rejected for as many reasons as it can.

Usage: PROGRAM=... PORT=... largest_day.py
"""
import json

from built_server import call, change_rules, each, log_in, running_server, set_relief_points, set_rules
from samples import STRICTEST_RULES, padded, trip

TRIPS, DUTIES, REPEATING_BLOCKS = 25_000, 3_000, 1_400

# By month: how many blocks there are, and whether they're cut after every trip. The second has the
# most rows and reasons, and the third is the slowest to check.
SHAPES = {"2100-01": (3_000, False), "2100-02": (25_000, True), "2100-03": (50, True)}


def split(items, count):
    return [items[at * len(items) // count:(at + 1) * len(items) // count] for at in range(count)]


def short_trip(number, departs):
    return trip(padded(f"trip{number}"), departs, 1, [padded("depot")] * 2)


# Each duty has eight or nine trips in a row. Without cuts, those are one block.
def build_day(admin, date, block_count, is_cut):
    def add_block(at):
        body = {"trips": blocks[at], "cut_after": [trip["id"] for trip in blocks[at][:-1] if is_cut]}
        call(admin, "PUT", "/days/{}/blocks/{}", date, padded(f"bus{at}"), body=body)

    def add_duty(at):
        ids = [trip["id"] for trip in duties[at]]
        call(admin, "PUT", "/days/{}/duties/{}", date, padded(f"duty{at}"), body={"pieces": ids if is_cut else ids[:1]})

    trips = [short_trip(at, 360 + at % 500) for at in range(TRIPS)]
    blocks, duties = split(trips, block_count), split(trips, DUTIES)
    each(range(block_count), add_block)
    each(range(DUTIES), add_duty)


def copy(admin, month, day, expected):
    return call(admin, "POST", f"/days/{month}-{day}/copy", body={"from": f"{month}-01"}, expected=expected)


def schedule(admin, date):
    lists = [call(admin, "GET", "/days/{}/" + name, date) for name in ["blocks", "duties"]]
    return json.dumps(lists).replace(date, "")


# Each block lists its one cut as often as it may.
def load_repeated_cuts(admin, date):
    def add_block(at):
        trips = [short_trip(2 * at, 360), short_trip(2 * at + 1, 361)]
        call(admin, "PUT", "/days/{}/blocks/{}", date, at, body={"trips": trips, "cut_after": [trips[0]["id"]] * 500})

    each(range(REPEATING_BLOCKS), add_block)


def forbid_everything(admin):
    change_rules(admin, STRICTEST_RULES)
    set_relief_points(admin, {})


# The duty that each reason is about, once everything is forbidden. The blocks' come first, for their
# ends and cuts. A duty has one for each piece's stops, one for each piece that ends after more than a
# minute of driving, and 22 for its breaks and length.
def at_fault(block_count, is_cut):
    names = [None] * (TRIPS + block_count if is_cut else 2 * block_count)
    for name, trips in sorted((padded(f"duty{at}"), trips) for at, trips in enumerate(split(range(TRIPS), DUTIES))):
        names += [name] * ((2 * len(trips) - 1 if is_cut else 2) + 22)
    return names


def main():
    with running_server() as server:
        admin = log_in("admin")
        set_rules(admin)
        set_relief_points(admin, {padded("depot"): {}})
        for month, (block_count, is_cut) in SHAPES.items():
            build_day(admin, f"{month}-01", block_count, is_cut)
            assert copy(admin, month, "02", 200) == {"blocks": block_count, "duties": DUTIES}
        load_repeated_cuts(admin, "2100-04-01")
        assert copy(admin, "2100-04", "02", 200) == {"blocks": REPEATING_BLOCKS, "duties": 0}

        server.kill_and_restart()
        assert schedule(admin, "2100-04-02") == schedule(admin, "2100-04-01")
        copied = call(admin, "GET", "/days/{}/blocks", "2100-04-02")["blocks"]
        assert [len(block["pieces"]) for block in copied] == [2] * REPEATING_BLOCKS

        forbid_everything(admin)
        for month in SHAPES:
            assert schedule(admin, f"{month}-02") == schedule(admin, f"{month}-01")
            refusal = copy(admin, month, "03", 422)
            assert [reason.get("duty") for reason in refusal["reasons"]] == at_fault(*SHAPES[month])[:50_000]
            assert refusal["more"] is True
            assert call(admin, "GET", "/days/{}/blocks", f"{month}-03") == {"blocks": []}


main()
