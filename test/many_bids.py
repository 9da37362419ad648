#!/usr/bin/env python3
"""Has one request run every driver's bid: a pass, a skip, a closing on bids that are built to be
slow, and then a closing that fills them all.

Usage: PROGRAM=... PORT=... many_bids.py [DUTIES_PER_DAY [BIDS]]
"""
import sys
from collections import defaultdict
from datetime import date, datetime, timedelta, timezone

from built_server import call, each, hire_drivers, log_in, running_server, set_relief_points, set_rules
from samples import trip

sizes = [int(arg) for arg in sys.argv[1:]]
DUTIES, BIDS = sizes + [1000, 1000][len(sizes):]


def dates_of(monday):
    return [str(monday + timedelta(days=day)) for day in range(7)]


def add_duty(admin, day, name, from_hour, hours):
    call(admin, "PUT", "/days/{}/blocks/{}", day, name, body={"trips": [trip(name, from_hour * 60, hours * 60)]})
    call(admin, "PUT", "/days/{}/duties/{}", day, name, body={"pieces": [name]})


def add_week(admin, monday, from_hour, hours):
    duties = [(day, f"duty{at}") for day in dates_of(monday) for at in range(DUTIES)]
    each(duties, lambda duty: add_duty(admin, *duty, from_hour, hours))


# The most senior driver doesn't bid. Those who come after the duties run out will settle for none.
def publish_and_bid(admin, tokens, monday, dates, least, most):
    def bid(at):
        choices = [{"date": str(monday), "ends_by": "11:59"}] * 23 + [{"date": day} for day in dates]
        body = {"choices": choices, "min_duties": least if at <= DUTIES else 0, "max_duties": most}
        call(tokens[at], "PUT", "/weeks/{}/bid", monday, body=body)

    call(admin, "POST", "/weeks/{}/publish", monday, body={"turn_minutes": 60})
    each(range(1, BIDS + 1), bid)


# By driver's id.
def dates_worked(admin, monday):
    worked = defaultdict(list)
    for duty in call(admin, "GET", "/weeks/{}/roster", monday)["duties"]:
        if duty["driver"]:
            worked[duty["driver"]["id"]].append(duty["date"])
    return worked


def pass_and_skip(admin, drivers, tokens):
    monday = date(2100, 3, 1)
    dates = dates_of(monday)

    def run_bids(token, route, body):
        assert call(token, "POST", route, monday, body=body)["stage"] == "assigning"
        worked = dates_worked(admin, monday)
        assert all(worked[driver] == dates[:5] for driver in drivers[1:DUTIES + 1])
        call(admin, "POST", "/weeks/{}/withdraw", monday)

    add_week(admin, monday, from_hour=8, hours=4)
    publish_and_bid(admin, tokens, monday, dates, 5, 5)
    run_bids(tokens[0], "/weeks/{}/picks", {"duties": []})

    publish_and_bid(admin, tokens, monday, dates, 5, 5)
    call(admin, "PUT", "/accounts/{}/active", drivers[0], body={"active": False}, expected=204)
    run_bids(admin, "/weeks/{}/skip", {"driver": drivers[0]})
    call(admin, "PUT", "/accounts/{}/active", drivers[0], body={"active": True}, expected=204)


# Whenever this runs, the week's first trip is less than a day away, and its Sunday's haven't begun.
def add_closable_week(admin):
    soon = (datetime.now(timezone.utc) + timedelta(hours=20)).date()
    monday = soon - timedelta(days=soon.weekday())
    add_week(admin, monday, from_hour=40, hours=4)
    call(admin, "DELETE", "/days/{}/duties/duty0", monday, expected=204)
    add_duty(admin, monday, "duty0", from_hour=0, hours=1)
    return monday


# Gives each of these drivers a record on each of the week's last five days.
def leave_records(admin, drivers, monday):
    def give_and_take_off(day):
        for driver in drivers:
            call(admin, "PUT", "/days/{}/duties/past/driver", day, body={"driver": driver})
            call(admin, "DELETE", "/days/{}/duties/past/driver", day, expected=204)

    dates = dates_of(monday)[2:]
    for day in dates:
        add_duty(admin, day, "past", from_hour=0, hours=1)
    call(admin, "POST", "/weeks/{}/publish", monday, body={"turn_minutes": 60})
    call(admin, "POST", "/weeks/{}/close-picking", monday)
    each(dates, give_and_take_off)


# Every bid is short, so no duty is ever taken. Each of its last 24 choices tries every duty of
# Sunday against her records and all that she has found, and only the last of those rules it out.
def close_on_slow_bids(admin, drivers, tokens, monday):
    dates = dates_of(monday)
    choices = [{"date": day} for day in dates[1:] + dates[-1:] * 24]
    body = {"choices": choices, "min_duties": 7, "max_duties": 7}
    leave_records(admin, drivers[1:], monday - timedelta(days=7))
    call(admin, "POST", "/weeks/{}/publish", monday, body={"turn_minutes": 60})
    each(tokens[1:], lambda token: call(token, "PUT", "/weeks/{}/bid", monday, body=body))

    assert call(admin, "POST", "/weeks/{}/close-picking", monday)["stage"] == "assigning"
    last = call(tokens[-1], "GET", "/weeks/{}/bid", monday)
    assert last["status"] == "short" and last["found"][-1] == {"date": dates[-1], "name": "duty0"}
    assert not dates_worked(admin, monday)
    call(admin, "POST", "/weeks/{}/withdraw", monday)


def close(admin, drivers, tokens, monday):
    dates = dates_of(monday)
    publish_and_bid(admin, tokens, monday, dates[::-1], 1, 7)
    assert call(admin, "POST", "/weeks/{}/close-picking", monday)["stage"] == "assigning"
    queue = call(admin, "GET", "/weeks/{}/queue", monday)["queue"]
    assert [place["outcome"] for place in queue] == ["missed"] + ["picked"] * BIDS
    worked = dates_worked(admin, monday)
    assert all(dates[-1] in worked[driver] for driver in drivers[1:DUTIES + 1])


def main():
    with running_server():
        admin = log_in("admin")
        set_rules(admin)
        set_relief_points(admin, {"depot": {}})
        drivers = hire_drivers(admin, BIDS + 1)
        tokens = each(range(BIDS + 1), lambda at: log_in(f"d{at}"))
        pass_and_skip(admin, drivers, tokens)
        monday = add_closable_week(admin)
        close_on_slow_bids(admin, drivers, tokens, monday)
        close(admin, drivers, tokens, monday)


main()
