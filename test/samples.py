"""Values that the scripts in this folder share."""

STRICTEST_RULES = {
    "max_driving_without_break_minutes": 1,
    "max_daily_driving_minutes": 1,
    "max_duty_minutes": 1,
    "break_totals": [{"duty_over_minutes": 0, "break_minutes": 1}] * 20,
}


def padded(name, fill="_"):
    """Lengthens a name to the most that's allowed."""
    return name.ljust(100, fill)


def clock(minutes):
    return f"{minutes // 60:02}:{minutes % 60:02}"


def trip(id, departs, minutes, stops=("depot", "depot")):
    """`departs` is in minutes from the start of the day, and `stops` are where it's from and to."""
    return {"id": id, "from": stops[0], "departs": clock(departs), "to": stops[1], "arrives": clock(departs + minutes)}
