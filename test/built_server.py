"""Starts and calls the built server, for the scripts in this folder. It times each route."""
import http.client
import json
import os
import subprocess
import tempfile
import threading
import time
from concurrent.futures import ThreadPoolExecutor
from contextlib import contextmanager

PASSWORD = "a long password"

slowest = {}
local = threading.local()


def call(token, method, route, *names, body=None, expected=200):
    if not hasattr(local, "connection"):
        local.connection = http.client.HTTPConnection("127.0.0.1", int(os.environ["PORT"]))
    headers = {"content-type": "application/json"}
    if token:
        headers["authorization"] = f"Bearer {token}"
    began = time.monotonic()
    payload = None if body is None else json.dumps(body, separators=(",", ":"))
    local.connection.request(method, route.format(*names), payload, headers)
    response = local.connection.getresponse()
    text = response.read()
    key = f"{method} {route}"
    slowest[key] = max(slowest.get(key, 0), time.monotonic() - began)
    assert response.status == expected, (key, names, response.status, text[:500])
    return json.loads(text) if text else None


def each(items, action):
    with ThreadPoolExecutor(4) as pool:
        results = list(pool.map(action, items))
    vars(local).clear()  # The server may have closed this thread's idle connection by now.
    return results


class Server:
    def __init__(self, folder):
        self.folder = folder
        self.process = None

    def start(self):
        settings = {"DATA": f"{self.folder}/data", "ADMIN_NAME": "admin", "ADMIN_PASSWORD": PASSWORD}
        with open(f"{self.folder}/log", "a") as log:
            self.process = subprocess.Popen(
                [os.environ["PROGRAM"]], env={**os.environ, **settings}, stdout=subprocess.PIPE, stderr=log
            )
        assert self.process.stdout.readline(), open(f"{self.folder}/log").read()[-2000:]
        vars(local).clear()

    def stop(self):
        self.process.terminate()
        assert self.process.wait(60) == 0

    def kill(self):
        if self.process:
            self.process.kill()
            self.process.wait()

    def kill_and_restart(self):
        self.kill()
        self.start()


@contextmanager
def running_server(prepare=None):
    """Runs the server in a new folder, which `prepare` may fill first, and then prints the times."""
    with tempfile.TemporaryDirectory() as folder:
        if prepare:
            prepare(folder)
        server = Server(folder)
        try:
            server.start()
            yield server
        finally:
            server.kill()
            print_times()


def log_in(name):
    return call(None, "POST", "/login", body={"name": name, "password": PASSWORD})["token"]


def set_rules(admin):
    call(admin, "PUT", "/rules", body={
        "time_zone": "Europe/London",
        "min_break_minutes": 30,
        "break_totals": [{"duty_over_minutes": 300, "break_minutes": 45}],
        "max_driving_without_break_minutes": 270,
        "max_daily_driving_minutes": 540,
        "max_weekly_driving_minutes": 2400,
        "max_duty_minutes": 780,
        "min_rest_minutes": 660,
    })


def change_rules(admin, changes):
    call(admin, "PUT", "/rules", body={**call(admin, "GET", "/rules"), **changes})


def set_relief_points(admin, points):
    call(admin, "PUT", "/relief-points", body={"relief_points": points}, expected=204)


# Returns their ids, in order of seniority. They log in as d0, d1 and so on.
def hire_drivers(admin, count):
    def hire(at):
        driver = {"name": f"d{at}", "password": PASSWORD, "badge": at + 1, "serving_since": "2000-01-01"}
        return call(admin, "POST", "/drivers", body=driver, expected=201)["id"]

    return each(range(count), hire)


def print_times():
    for key, seconds in slowest.items():
        print(f"{seconds * 1000:7.0f} ms  {key}")
    slowest.clear()
