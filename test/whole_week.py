#!/usr/bin/env python3
"""Takes the built server through a whole week, with a kill on the way, then through the same week
by bids, and then through one that's under way. Names have 100 bytes.

Usage: PROGRAM=... PORT=... whole_week.py [DUTIES_PER_DAY [DRIVERS_ON_FILE]]
"""
import sys

from built_server import call, each, hire_drivers, log_in, running_server, set_relief_points, set_rules
from samples import padded, trip

sizes = [int(arg) for arg in sys.argv[1:]]
DUTIES, DRIVERS = sizes + [60, 70][len(sizes):]
BUSES = DUTIES // 2
PICKERS = 10  # These log in and pick. The others are skipped, and then given what's left.
WEEK = "/weeks/2100-03-01"
DATES = [f"2100-03-0{day}" for day in range(1, 8)]


def trips_of(bus, count, minutes):
    stops = [padded("stop0"), padded("stop1")]
    return [
        trip(padded(f"{bus}-{at}"), 360 + at * minutes, minutes, stops[::-1] if at % 2 else stops)
        for at in range(count)
    ]


def set_up(admin):
    set_rules(admin)
    points = [padded("stop0"), padded("stop1")] + [f"relief point {at}" for at in range(198)]
    network = {here: {there: 10 for there in points if there != here} for here in points}
    set_relief_points(admin, network)
    assert call(admin, "GET", "/relief-points") == {"relief_points": network}

    drivers = hire_drivers(admin, DRIVERS)
    assert [driver["id"] for driver in call(admin, "GET", "/drivers")["drivers"]] == drivers
    assert len(call(admin, "GET", "/accounts")["accounts"]) == DRIVERS + 1
    return drivers


def try_largest_block(admin):
    trips = trips_of("big", 500, 1)
    block = {"trips": trips, "cut_after": [trip["id"] for trip in trips[:-1]]}
    assert len(call(admin, "PUT", "/days/2100-04-01/blocks/big", body=block)["pieces"]) == 500
    call(admin, "PUT", "/days/2100-04-01/duties/big", body={"pieces": block["cut_after"][:50]})
    call(admin, "PUT", "/days/2100-04-01/blocks/big", body=block)


# Each bus is cut into four pieces of two hours, and two duties take every other one.
def build_schedule(admin, dates):
    def add_bus(place):
        date, bus = place
        trips = trips_of(bus, 16, 30)
        ids = [trip["id"] for trip in trips]
        block = {"trips": trips, "cut_after": ids[3:12:4]}
        call(admin, "PUT", "/days/{}/blocks/{}", date, padded(f"bus{bus}"), body=block)
        for half in range(2):
            duty = {"pieces": ids[half * 4::8]}
            call(admin, "PUT", "/days/{}/duties/{}", date, padded(f"duty{bus * 2 + half}"), body=duty)

    each([(date, bus) for date in dates for bus in range(BUSES)], add_bus)
    assert len(call(admin, "GET", "/days/{}/blocks", dates[0])["blocks"]) == BUSES
    assert len(call(admin, "GET", "/days/{}/duties", dates[0])["duties"]) == DUTIES


def fill_roster(admin, drivers):
    def set_active(active):
        body = {"active": active}
        each(drivers[PICKERS:], lambda id: call(admin, "PUT", "/accounts/{}/active", id, body=body, expected=204))

    call(admin, "POST", f"{WEEK}/publish", body={"turn_minutes": 60})
    assert len(call(admin, "GET", f"{WEEK}/queue")["queue"]) == DRIVERS
    assert call(admin, "POST", f"{WEEK}/close-picking", expected=409)["error"] == "too_early"
    for at in range(PICKERS):
        duties = [{"date": date, "name": padded(f"duty{at}")} for date in DATES]
        call(log_in(f"d{at}"), "POST", f"{WEEK}/picks", body={"duties": duties})
    set_active(False)
    for driver in drivers[PICKERS:]:
        call(admin, "POST", f"{WEEK}/skip", body={"driver": driver})
    set_active(True)

    leftovers = [(date, at) for date in DATES for at in range(PICKERS, DUTIES)]
    assert len(call(admin, "POST", f"{WEEK}/finalize", expected=422)["reasons"]) == len(leftovers)

    def assign(leftover):
        date, at = leftover
        call(admin, "PUT", "/days/{}/duties/{}/driver", date, padded(f"duty{at}"), body={"driver": drivers[at]})

    each(leftovers[:-1], assign)
    able = call(admin, "GET", "/days/{}/duties/{}/candidates", DATES[-1], padded(f"duty{DUTIES - 1}"))
    assert [driver["id"] for driver in able["drivers"]] == drivers[DUTIES - 1:][::-1]
    assign(leftovers[-1])
    assert call(admin, "GET", f"{WEEK}/problems") == {"problems": []}
    assert call(admin, "POST", f"{WEEK}/finalize")["stage"] == "final"


# Everyone bids, and the first driver's bid sets off all the others. Only the most junior find
# anything, so that each choice before theirs has a whole day's duties to look through.
def fill_roster_by_bids(admin, drivers):
    def bid(at):
        unmet = {"date": DATES[-1], "name": padded("duty0"), "ends_by": "11:59"}
        wanted = [{"date": date, "name": padded(f"duty{DRIVERS - 1 - at}")} for date in DATES]
        choices = [unmet] * 23 + (wanted if at >= DRIVERS - DUTIES else [unmet] * 7)
        body = {"choices": choices, "min_duties": 0, "max_duties": 7}
        return call(log_in(f"d{at}"), "PUT", f"{WEEK}/bid", body=body)["status"]

    call(admin, "POST", f"{WEEK}/publish", body={"turn_minutes": 60})
    assert set(each(range(1, DRIVERS), bid)) == {"waiting"}
    assert bid(0) == "filled"
    for duty in call(admin, "GET", f"{WEEK}/roster")["duties"]:
        assert duty["driver"]["id"] == drivers[-1 - int(duty["name"].strip("duty_"))], duty
    assert call(admin, "GET", f"{WEEK}/problems") == {"problems": []}
    assert all(place["has_bid"] for place in call(admin, "GET", f"{WEEK}/queue")["queue"])
    call(admin, "POST", f"{WEEK}/withdraw")


# Every duty of this week has begun. Nobody has picked, and every driver who gets one is taken off.
def leave_everyone_records(admin, drivers):
    week, dates = "/weeks/2001-01-01", [f"2001-01-0{day}" for day in range(1, 8)]
    duties = [(date, at) for date in dates for at in range(DUTIES)]
    route = "/days/{}/duties/{}/driver"

    def assign(duty):
        date, at = duty
        call(admin, "PUT", route, date, padded(f"duty{at}"), body={"driver": drivers[at]})

    def take_off(duty):
        date, at = duty
        call(admin, "DELETE", route, date, padded(f"duty{at}"), expected=204)

    build_schedule(admin, dates)
    call(admin, "POST", f"{week}/publish", body={"turn_minutes": 1440})
    picks = {"duties": [{"date": date, "name": padded("duty0")} for date in dates]}
    assert len(call(log_in("d0"), "POST", f"{week}/picks", body=picks, expected=422)["reasons"]) == 7
    assert call(admin, "POST", f"{week}/close-picking")["stage"] == "assigning"
    assert [place["outcome"] for place in call(admin, "GET", f"{week}/queue")["queue"]] == ["missed"] * DRIVERS

    each(duties, assign)
    each(duties, take_off)
    assert len(call(admin, "GET", f"{week}/roster")["relieved"]) == len(duties)
    assert len(call(admin, "POST", f"{week}/withdraw", expected=422)["reasons"]) == len(duties)
    able = call(admin, "GET", "/days/{}/duties/{}/candidates", dates[0], padded("duty0"))
    assert [driver["id"] for driver in able["drivers"]] == drivers[DUTIES:][::-1] + drivers[:1]

    each(duties, assign)
    assert call(admin, "GET", f"{week}/roster")["relieved"] == []
    assert call(admin, "POST", f"{week}/finalize")["stage"] == "final"


def main():
    with running_server() as server:
        admin = log_in("admin")
        drivers = set_up(admin)
        try_largest_block(admin)
        build_schedule(admin, DATES)
        fill_roster(admin, drivers)

        server.kill_and_restart()
        roster = call(admin, "GET", f"{WEEK}/roster")
        assert roster["stage"] == "final" and len(roster["duties"]) == 7 * DUTIES
        for duty in roster["duties"]:
            assert duty["driver"]["id"] == drivers[int(duty["name"].strip("duty_"))], duty

        call(admin, "POST", f"{WEEK}/reopen")
        assert call(admin, "POST", f"{WEEK}/withdraw")["stage"] == "draft"
        fill_roster_by_bids(admin, drivers)
        leave_everyone_records(admin, drivers)
        server.stop()


main()
