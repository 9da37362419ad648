#!/usr/bin/env python3
"""Has new rules fault every duty of the largest week in 30 ways, and reads the reasons. It then
does that with a week whose reasons are as long as they can be.

Usage: PROGRAM=... PORT=... many_faults.py
"""
import tempfile
from urllib.parse import quote

from built_server import PASSWORD, call, each, hire_drivers, log_in, print_times, set_rules, start

DUTIES, MOST = 3_000, 50_000
WEEK = "/weeks/2100-03-01"
DATES = [f"2100-03-0{day}" for day in range(1, 8)]
FAULTS = ["too_long_without_break"] * 8 + ["too_little_break_time"] * 20 + ["too_much_daily_driving", "duty_too_long"]
STRICTEST = {
    "max_driving_without_break_minutes": 1,
    "max_daily_driving_minutes": 1,
    "max_duty_minutes": 1,
    "break_totals": [{"duty_over_minutes": 0, "break_minutes": 1}] * 20,
}


def padded(name):
    return name.ljust(100, "_")


def duty_name(at):
    return padded(f"duty{at:04}")


def clock(minutes):
    return f"{minutes // 60:02}:{minutes % 60:02}"


def change_rules(admin, changes):
    call(admin, "PUT", "/rules", body={**call(admin, "GET", "/rules"), **changes})


# Each duty is one block's eight trips, each of which is a piece.
def build_week(admin):
    def add_duty(at):
        trips = [
            {"id": padded(f"{at}-{number}"), "from": stop, "departs": clock(departs), "to": stop, "arrives": clock(departs + 15)}
            for number, departs in enumerate(range(300, 460, 20))
        ]
        ids = [trip["id"] for trip in trips]
        call(admin, "PUT", "/days/{}/blocks/{}", DATES[0], duty_name(at), body={"trips": trips, "cut_after": ids[:-1]})
        call(admin, "PUT", "/days/{}/duties/{}", DATES[0], duty_name(at), body={"pieces": ids})

    stop = padded("depot")
    call(admin, "PUT", "/relief-points", body={"relief_points": {stop: {}}}, expected=204)
    each(range(DUTIES), add_duty)
    for date in DATES[1:]:
        call(admin, "POST", "/days/{}/copy", date, body={"from": DATES[0]})


def publish(admin, expected):
    return call(admin, "POST", f"{WEEK}/publish", body={"turn_minutes": 60}, expected=expected)


# The reply has to list the first faults of these duties, in order, and say that there are more.
def check_first_faults(reply, field, duties):
    expected = [(date, duty_name(at), code) for date, at in duties for code in FAULTS][:MOST]
    assert [(reason["date"], reason["duty"], reason["code"]) for reason in reply[field]] == expected
    assert reply["more"] is True


def refuse_draft(admin):
    change_rules(admin, {"max_daily_driving_minutes": 1})
    refusal = publish(admin, 422)
    assert len(refusal["reasons"]) == 7 * DUTIES and "more" not in refusal

    change_rules(admin, STRICTEST)
    mondays = [(DATES[0], at) for at in range(DUTIES)]
    check_first_faults(publish(admin, 422), "reasons", mondays)
    refusal = call(admin, "POST", "/days/{}/copy", "2100-03-08", body={"from": DATES[0]}, expected=422)
    check_first_faults(refusal, "reasons", mondays)


# Only one driver is in the queue, so her pass ends picking. Returns the ids of those hired later.
def give_out_every_duty(admin):
    def assign(duty):
        date, at = duty
        call(admin, "PUT", "/days/{}/duties/{}/driver", date, duty_name(at), body={"driver": drivers[at]})

    publish(admin, 200)
    call(log_in("ann"), "POST", f"{WEEK}/picks", body={"duties": []})
    drivers = hire_drivers(admin, DUTIES)
    each([(date, at) for date in DATES for at in range(DUTIES)], assign)
    return drivers


def refuse_roster(admin, drivers):
    change_rules(admin, STRICTEST)
    by_driver = [(date, at) for at in sorted(range(DUTIES), key=lambda at: drivers[at]) for date in DATES]
    check_first_faults(call(admin, "POST", f"{WEEK}/finalize", expected=422), "reasons", by_driver)
    check_first_faults(call(admin, "GET", f"{WEEK}/problems"), "problems", by_driver)


# JSON takes six bytes for each byte of this padding.
def bloated(name):
    return name.ljust(100, "\x01")


# Once the relief points close, each reason of Monday and Tuesday has four names in it. On the other
# dates every trip is in no duty, and so is listed too.
def refuse_with_longest_reasons(admin, drivers):
    week, dates = "/weeks/2100-04-05", [f"2100-04-{day:02}" for day in range(5, 12)]
    stops = [bloated("a"), bloated("b")]

    def add_block(bus):
        trips = [
            {"id": bloated(f"{bus}-{at}"), "from": stops[at % 2], "departs": clock(departs), "to": stops[1 - at % 2], "arrives": clock(departs + 5)}
            for at, departs in enumerate(range(300, 460, 10))
        ]
        body = {"trips": trips, "cut_after": [trip["id"] for trip in trips[:-1]]}
        call(admin, "PUT", "/days/{}/blocks/{}", dates[0], bus, body=body)

    def add_duty(duty):
        date, at = duty
        pieces = [bloated(f"{at // 2}-{trip}") for trip in range(at % 2, 16, 2)]
        call(admin, "PUT", "/days/{}/duties/{}", date, quote(bloated(f"{at}")), body={"pieces": pieces})

    def assign(duty):
        date, at = duty
        call(admin, "PUT", "/days/{}/duties/{}/driver", date, quote(bloated(f"{at}")), body={"driver": drivers[at]})

    def set_relief_points(points):
        call(admin, "PUT", "/relief-points", body={"relief_points": points}, expected=204)

    def check(reply, field):
        assert len(reply[field]) == MOST and reply["more"] is True
        return reply[field]

    open_points = {stops[0]: {stops[1]: 1}, stops[1]: {stops[0]: 1}}
    set_relief_points(open_points)
    each(range(DUTIES // 2), add_block)
    for date in dates[1:]:
        call(admin, "POST", "/days/{}/copy", date, body={"from": dates[0]})
    duties = [(date, at) for date in dates[:2] for at in range(DUTIES)]
    each(duties, add_duty)
    set_relief_points({})
    check(call(admin, "POST", f"{week}/publish", body={"turn_minutes": 60}, expected=422), "reasons")
    check(call(admin, "POST", "/days/{}/copy", "2100-04-12", body={"from": dates[0]}, expected=422), "reasons")

    set_relief_points(open_points)
    call(admin, "POST", f"{week}/publish", body={"turn_minutes": 60})
    queue = [place["driver"]["name"] for place in call(admin, "GET", f"{week}/queue")["queue"]]
    each(queue[1:], lambda name: call(log_in(name), "PUT", f"{week}/bid", body={"choices": [], "min_duties": 0, "max_duties": 0}))
    call(log_in(queue[0]), "POST", f"{week}/picks", body={"duties": []})
    each(duties, assign)
    set_relief_points({})
    reasons = check(call(admin, "POST", f"{week}/finalize", expected=422), "reasons")
    assert [len(reason["trips"]) for reason in reasons[:5]] == [8 * DUTIES] * 5
    assert check(call(admin, "GET", f"{week}/problems"), "problems") == reasons


def main(folder):
    server = start(folder)
    try:
        admin = log_in("admin")
        set_rules(admin)
        ann = {"name": "ann", "password": PASSWORD, "badge": DUTIES + 1, "serving_since": "2000-01-01"}
        call(admin, "POST", "/drivers", body=ann, expected=201)
        build_week(admin)
        refuse_draft(admin)

        set_rules(admin)
        drivers = give_out_every_duty(admin)
        refuse_roster(admin, drivers)

        set_rules(admin)
        assert call(admin, "GET", f"{WEEK}/problems") == {"problems": []}
        assert call(admin, "POST", f"{WEEK}/finalize")["stage"] == "final"
        refuse_with_longest_reasons(admin, drivers)
    finally:
        server.kill()
        server.wait()
        print_times()


with tempfile.TemporaryDirectory() as temporary:
    main(temporary)
