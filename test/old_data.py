#!/usr/bin/env python3
"""Opens data that the build at 543ca49 saved, which has what today's build would never save.

Usage: PROGRAM=... PORT=... old_data.py [save]

With `save`, PROGRAM is that old build, and this writes the data again.
"""
import pathlib
import sys
import tarfile

from built_server import call, each, hire_drivers, log_in, running_server, set_relief_points, set_rules
from samples import padded, trip

ARCHIVE = pathlib.Path(__file__).parent / "old_data" / "543ca49.tar.xz"
WEEK, MONDAY = "/weeks/2100-03-01", "2100-03-01"
BID = {"choices": [{"date": MONDAY, "starts_from": "18:00", "ends_by": "02:00"}], "min_duties": 0, "max_duties": 5}
BLOCKS, ORIGINAL, COPY = 1_400, "2100-03-08", "2100-03-09"


def save(admin):
    def add_block(at):
        trips = [trip(padded(f"{at}a"), 6 * 60, 60), trip(f"{at}b", 7 * 60, 60)]
        call(admin, "PUT", "/days/{}/blocks/{}", ORIGINAL, at, body={"trips": trips, "cut_after": [trips[0]["id"]] * 500})

    set_rules(admin)
    set_relief_points(admin, {"depot": {}})
    hire_drivers(admin, 3)
    call(admin, "PUT", f"/days/{MONDAY}/blocks/night", body={"trips": [trip("night", 22 * 60, 190)]})
    call(admin, "PUT", f"/days/{MONDAY}/duties/night", body={"pieces": ["night"]})
    call(admin, "POST", f"{WEEK}/publish", body={"turn_minutes": 60})
    call(log_in("d1"), "PUT", f"{WEEK}/bid", body=BID)
    each(range(BLOCKS), add_block)


def run_backward_bid():
    bidder = log_in("d1")
    assert call(bidder, "GET", f"{WEEK}/bid") == {**BID, "status": "waiting", "found": []}
    assert call(log_in("d0"), "POST", f"{WEEK}/picks", body={"duties": []})["turn"]["driver"]["name"] == "d2"
    assert call(bidder, "GET", f"{WEEK}/bid") == {**BID, "status": "filled", "found": []}


def write_archive():
    with running_server() as server:
        save(log_in("admin"))
        server.stop()
        with tarfile.open(ARCHIVE, "w:xz") as archive:
            archive.add(f"{server.folder}/data", "data")


def unpack_archive(folder):
    with tarfile.open(ARCHIVE) as archive:
        for member in archive:
            if member.isfile():
                path = pathlib.Path(folder, member.name)
                path.parent.mkdir(parents=True, exist_ok=True)
                path.write_bytes(archive.extractfile(member).read())


def main():
    with running_server(unpack_archive) as server:
        run_backward_bid()
        admin = log_in("admin")
        assert call(admin, "POST", f"/days/{COPY}/copy", body={"from": ORIGINAL}) == {"blocks": BLOCKS, "duties": 0}

        server.kill_and_restart()
        original, copied = [call(admin, "GET", f"/days/{date}/blocks")["blocks"] for date in [ORIGINAL, COPY]]
        assert copied == original and [len(block["pieces"]) for block in copied] == [2] * BLOCKS


if sys.argv[1:] == ["save"]:
    write_archive()
else:
    main()
