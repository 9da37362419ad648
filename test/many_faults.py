#!/usr/bin/env python3
"""Has new rules fault two of the largest weeks, and reads the reasons. One has very many, and the
other's are as long as they can be.

Usage: PROGRAM=... PORT=... many_faults.py
"""
from urllib.parse import quote

from built_server import PASSWORD, call, change_rules, each, hire_drivers, log_in, running_server, set_relief_points, set_rules
from samples import STRICTEST_RULES, padded, trip

MOST = 50_000
WEEK = "/weeks/2100-03-01"
DATES = [f"2100-03-0{day}" for day in range(1, 8)]


# The block is on Monday, and each trip is a piece. Returns their ids.
def add_block(admin, name, trips):
    ids = [trip["id"] for trip in trips]
    call(admin, "PUT", "/days/{}/blocks/{}", DATES[0], name, body={"trips": trips, "cut_after": ids[:-1]})
    return ids


def add_duty(admin, name, pieces):
    call(admin, "PUT", "/days/{}/duties/{}", DATES[0], quote(name), body={"pieces": pieces})


def copy_monday(admin, date, expected=200):
    return call(admin, "POST", "/days/{}/copy", date, body={"from": DATES[0]}, expected=expected)


def publish(admin, expected=200):
    return call(admin, "POST", f"{WEEK}/publish", body={"turn_minutes": 60}, expected=expected)


# Only Ann is in the queue, so her pass ends picking. A driver is then hired for each name, and gets
# that duty on each date. Returns the names in the order of their drivers' ids.
def give_out(admin, dates, names):
    def assign(duty):
        date, at = duty
        call(admin, "PUT", "/days/{}/duties/{}/driver", date, quote(names[at]), body={"driver": drivers[at]})

    ann = {"name": "ann", "password": PASSWORD, "badge": len(names) + 1, "serving_since": "2000-01-01"}
    call(admin, "POST", "/drivers", body=ann, expected=201)
    publish(admin)
    call(log_in("ann"), "POST", f"{WEEK}/picks", body={"duties": []})
    drivers = hire_drivers(admin, len(names))
    each([(date, at) for date in dates for at in range(len(names))], assign)
    return [name for _, name in sorted(zip(drivers, names))]


def faults(dates, names, codes):
    return [(date, name, code) for name in names for date in dates for code in codes]


# The reply has to list the first of these in order, and say so just if there are more.
def check(reply, field, expected):
    assert [(reason["date"], reason.get("duty"), reason["code"]) for reason in reply[field]] == expected[:MOST]
    assert reply.get("more", "left out") == (True if len(expected) > MOST else "left out")


# Returns the list of problems.
def check_roster(admin, expected):
    check(call(admin, "POST", f"{WEEK}/finalize", expected=422), "reasons", expected)
    listed = call(admin, "GET", f"{WEEK}/problems")
    check(listed, "problems", expected)
    return listed["problems"]


# Each date has 3,000 duties of eight pieces, which the strictest rules fault in 30 ways.
def most_reasons(admin):
    def add_work(at):
        trips = [trip(padded(f"{at}-{number}"), 300 + 20 * number, 15, [stop, stop]) for number in range(8)]
        add_duty(admin, names[at], add_block(admin, names[at], trips))

    stop, names = padded("depot"), [padded(f"{at:04}") for at in range(3_000)]
    set_relief_points(admin, {stop: {}})
    each(range(len(names)), add_work)
    for date in DATES[1:]:
        copy_monday(admin, date)

    change_rules(admin, {"max_daily_driving_minutes": 1})
    check(publish(admin, 422), "reasons", [(date, name, "too_much_daily_driving") for date in DATES for name in names])
    change_rules(admin, STRICTEST_RULES)
    codes = ["too_long_without_break"] * 8 + ["too_little_break_time"] * 20 + ["too_much_daily_driving", "duty_too_long"]
    check(publish(admin, 422), "reasons", faults(DATES[:1], names, codes))
    check(copy_monday(admin, "2100-03-08", 422), "reasons", faults(DATES[:1], names, codes))

    set_rules(admin)
    by_driver = give_out(admin, DATES, names)
    change_rules(admin, STRICTEST_RULES)
    check_roster(admin, faults(DATES, by_driver, codes))

    set_rules(admin)
    assert call(admin, "GET", f"{WEEK}/problems") == {"problems": []}
    assert call(admin, "POST", f"{WEEK}/finalize")["stage"] == "final"


# Each date has 25,000 trips. Monday's make 500 duties of 50 pieces, and the rest are in no duty, so
# they're all listed. Without the relief points, nearly every reason has four names in it. JSON takes
# six bytes for each byte of a name's padding, or two for a duty's, which has to go in a path.
def longest_reasons(admin):
    def add_bus(bus):
        trips = [trip(padded(f"{bus}-{at}", fill="\x01"), 300 + 2 * at, 1, stops[::-1] if at % 2 else stops) for at in range(100)]
        return add_block(admin, bus, trips)

    def forbid():
        set_relief_points(admin, {})
        change_rules(admin, {"max_daily_driving_minutes": 1})

    def allow():
        set_relief_points(admin, {stops[0]: {stops[1]: 1}, stops[1]: {stops[0]: 1}})
        set_rules(admin)

    stops, names = [padded(stop, fill="\x01") for stop in "ab"], [padded(f"{at:03}", fill='"') for at in range(500)]
    allow()
    buses = each(range(250), add_bus)
    for date in DATES[1:]:
        copy_monday(admin, date)
    each(range(500), lambda at: add_duty(admin, names[at], buses[at // 2][at % 2::2]))

    forbid()
    codes = ["not_a_relief_point"] * 50 + ["no_travel_time"] * 49 + ["too_much_daily_driving"]
    check(publish(admin, 422), "reasons", faults(DATES[:1], names, codes))  # exactly 50,000
    of_blocks = faults(DATES[:1], [None] * 250, ["not_a_relief_point"] * 101)
    check(copy_monday(admin, "2100-03-08", 422), "reasons", of_blocks + faults(DATES[:1], names, codes))

    allow()
    by_driver = give_out(admin, DATES[:1], names)
    forbid()
    problems = check_roster(admin, faults(DATES[1:], [None], ["trips_not_covered"]) + faults(DATES[:1], by_driver, codes))
    assert [len(problem["trips"]) for problem in problems[:6]] == [25_000] * 6


for try_week in [most_reasons, longest_reasons]:
    with running_server():
        admin = log_in("admin")
        set_rules(admin)
        try_week(admin)
