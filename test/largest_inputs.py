#!/usr/bin/env python3
"""Runs the largest inputs that the limits allow through the built server, which is killed after
each step. It fills routes to their daily quota and reads every report back, first with no outages
and then with as many as a route holds. It also removes routes, corrects the largest route, and
reads days of nothing but reopenings or arrivals.

The argument is how many days to fill, which is 2 unless it's given.
"""
import bisect
import json
import os
import subprocess
import sys
import time
import urllib.error
import urllib.request
from datetime import datetime, timedelta, timezone

DAYS = int(sys.argv[1]) if len(sys.argv) > 1 else 2
FIRST = datetime(2026, 1, 5, tzinfo=timezone.utc)
TOKEN = "a-token-only-for-tests"
WEEK = ["mon", "tue", "wed", "thu", "fri", "sat", "sun"]
STOP_COUNTS = {"shortest": 2, "longest": 100}


def call(method, path, body=None, token=TOKEN, status=200):
    headers = {"content-type": "application/json"}
    if token:
        headers["authorization"] = f"Bearer {token}"
    data = None if body is None else json.dumps(body).encode()
    request = urllib.request.Request(os.environ["URL"] + path, data, headers, method=method)
    try:
        reply = urllib.request.urlopen(request, timeout=120)
    except urllib.error.HTTPError as refusal:
        reply = refusal
    text = reply.read()
    assert reply.status == status, (method, path, reply.status, text[:200])
    return None if status == 204 else json.loads(text)


def report(path, token=TOKEN):
    began = time.monotonic()
    result = call("GET", path, token=token)
    print(f"{time.monotonic() - began:6.2f} s  {path}", flush=True)
    return result


def run_then_kill(work):
    env = dict(os.environ, DISPATCHER_TOKENS=f"dana:{TOKEN}")
    server = subprocess.Popen([os.environ["PROGRAM"]], env=env, stdout=subprocess.PIPE)
    try:
        assert b"ready" in server.stdout.readline()
        work()
    finally:
        server.kill()
        server.wait()


def event(stop, kind, day, second):
    at = FIRST + timedelta(days=day, seconds=second)
    return {"stop": stop, "kind": kind, "at": at.isoformat(), "full": False}


def event_on_loop(stop_count, day, bus, point):
    """Buses start 3 s apart, and pass a point every 16 s. Bus 0 is late reaching the second stop."""
    delay = 2 if bus == 0 and point >= 2 else 0
    kind = "departure" if point % 2 else "arrival"
    return event(f"s{point // 2 % stop_count}", kind, day, 10 + 3 * bus + 16 * point + delay)


def fill():
    keys = [call("POST", f"/buses/b{bus}/key", status=201)["key"] for bus in range(11)]
    for route, stop_count in STOP_COUNTS.items():
        plan = {
            "starts": str(FIRST.date()),
            "stops": [f"s{stop}" for stop in range(stop_count)],
            "hours": [{"days": WEEK, "opens": "00:00", "closes": "00:00"}],
            "clump_seconds": 1,
        }
        body = {"name": route, "time_zone": "UTC", "plans": [plan]}
        call("PUT", f"/routes/{route}", body, status=201)
        path = f"/routes/{route}/events"
        for day in range(DAYS):
            for bus in range(10):
                for start in range(0, 5000, 1000):
                    events = [event_on_loop(stop_count, day, bus, start + i) for i in range(1000)]
                    assert call("POST", path, {"events": events}, keys[bus])["added"] == 1000
        for bus, refusal in [(0, "bus_quota"), (10, "route_quota")]:
            batch = {"events": [event_on_loop(stop_count, 0, bus, 5000)]}
            assert call("POST", path, batch, keys[bus], 409)["error"] == refusal


def read_back():
    day = f"date={FIRST.date()}"
    period = f"from={FIRST.date()}&to={FIRST.date() + timedelta(days=DAYS - 1)}"
    for route, stop_count in STOP_COUNTS.items():
        hours = report(f"/routes/{route}/stops/s1/waits?{period}", token=None)["hours"]
        assert [hour["measured_seconds"] for hour in hours] == [3600 * DAYS] * 24
        assert hours[23]["unserved_seconds"] == 3600  # Only the last night has no bus after it.
        stop = report(f"/routes/{route}/stops/s1/gaps?{day}", token=None)
        gaps = stop["gaps"]
        between = [gap["seconds"] for gap in gaps[1:-1]]  # No bus reopens its doors.
        assert stop["between_buses"]["average_gap_seconds"] == round(sum(between) / len(between), 1)
        assert len(gaps) == 25_000 // stop_count + 1
        assert sum(gap["seconds"] for gap in gaps) == 86_400
        assert len(report(f"/routes/{route}/laps?{day}")["laps"]) == 25_000 // stop_count
        [clump] = report(f"/routes/{route}/clumps?{day}")["clumps"]
        assert clump["buses"] == ["b0", "b1"] and len(clump["sightings"]) == 4998
        [spot] = report(f"/routes/{route}/hotspots?{period}")["hotspots"]
        assert spot["place"] == {"kind": "stretch", "from": "s0", "to": "s1"}
        assert spot["clumps_formed"] == DAYS


# The day and the second of each outage. Only the first is early enough to catch a clump's origin.
OUTAGES = [(0, 30)] + [(n % DAYS, 1000 + 71 * n) for n in range(1, 1000)]


def mark_outages():
    for route, stop_count in STOP_COUNTS.items():
        for number, (day, second) in enumerate(OUTAGES):
            start = FIRST + timedelta(days=day, seconds=second)
            body = {
                "start": start.isoformat(),
                "end": (start + timedelta(seconds=1)).isoformat(),
                "stops": [f"s{stop}" for stop in range(stop_count)],
                "reason": "x" * 200,
            }
            call("PUT", f"/routes/{route}/outages/{number}", body, status=201)
        assert call("PUT", f"/routes/{route}/outages/more", body, status=409)["error"] == "outage_quota"


def caught_seconds(gaps):
    """For each day and gap with an outage, how long riders turned up in it before the last ended."""
    starts = [0]
    for gap in gaps:
        starts.append(starts[-1] + gap["seconds"])
    caught = {}
    for day, second in OUTAGES:
        index = bisect.bisect_right(starts, second) - 1
        caught[day, index] = second + 1 - starts[index]
    return caught


def read_with_outages():
    day = f"date={FIRST.date()}"
    period = f"from={FIRST.date()}&to={FIRST.date() + timedelta(days=DAYS - 1)}"
    for route in STOP_COUNTS:
        assert len(report(f"/routes/{route}/outages")["outages"]) == 1000
        gaps = report(f"/routes/{route}/stops/s1/gaps?{day}", token=None)["gaps"]
        caught = caught_seconds(gaps)  # Every day has the same gaps.
        flagged = [index for index, gap in enumerate(gaps) if gap["in_outage"]]
        assert flagged == [index for on_day, index in caught if on_day == 0]
        hours = report(f"/routes/{route}/stops/s1/waits?{period}", token=None)["hours"]
        assert [hour["measured_seconds"] + hour["outage_seconds"] for hour in hours] == [3600 * DAYS] * 24
        assert sum(hour["outage_seconds"] for hour in hours) == sum(caught.values())
        assert report(f"/routes/{route}/laps?{day}")["laps"][0]["seconds"] is None
        [clump] = report(f"/routes/{route}/clumps?{day}")["clumps"]
        assert clump["origin"]["in_outage"]
        hotspots = report(f"/routes/{route}/hotspots?{period}")["hotspots"]
        assert sum(spot["clumps_formed"] for spot in hotspots) == DAYS - 1


def remove_routes():
    """The full routes are refused, and a copy of one that has its outages but no events goes."""
    for route in STOP_COUNTS:
        assert call("DELETE", f"/routes/{route}", status=409)["error"] == "route_has_events"
    call("PUT", "/routes/long", call("GET", "/routes/longest"), status=201)
    for outage in call("GET", "/routes/longest/outages")["outages"]:
        number = outage.pop("id")
        call("PUT", f"/routes/long/outages/{number}", outage, status=201)
    call("DELETE", "/routes/long", status=204)


def reuse_id():
    call("PUT", "/routes/long", call("GET", "/routes/longest"), status=201)
    assert call("GET", "/routes/long/outages")["outages"] == []


def post_all(route, bus, events):
    key = call("POST", f"/buses/{bus}/key", status=201)["key"]
    for start in range(0, len(events), 1000):
        call("POST", f"/routes/{route}/events", {"events": events[start:start + 1000]}, key)


def correct_plans():
    """500 plans of 100 stops of their own, with an event at each, so a put searches them all."""
    def route(first_day, stop_count=100):
        plans = [
            {
                "starts": str(FIRST.date() + timedelta(days=first_day + n)),
                "stops": [f"s{100 * n + stop}" for stop in range(stop_count if n == 499 else 100)],
                "hours": [],
            }
            for n in range(500)
        ]
        return {"name": "widest", "time_zone": "UTC", "plans": plans}

    call("PUT", "/routes/widest", route(0), status=201)
    for bus in range(10):
        post_all("widest", f"b{bus}", [event(f"s{5000 * bus + n}", "arrival", 1, n) for n in range(5000)])
    for body in [route(2), route(1, stop_count=99)]:
        assert call("PUT", "/routes/widest", body, status=409)["error"] == "route_has_events"
    call("PUT", "/routes/widest", route(1))


def stand_still():
    """On the first day ten buses keep reopening in the second of leaving, and then they only arrive."""
    call("PUT", "/routes/parked", call("GET", "/routes/shortest"), status=201)
    for bus in range(10):
        pairs = [event("s1", kind, 0, 34 * n) for n in range(2499) for kind in ["arrival", "departure"]]
        arrivals = [event("s0", "arrival", day, 1 + n) for day in range(1, DAYS) for n in range(5000)]
        post_all("parked", f"b{bus}", pairs[:2] + pairs[4:] + [event("s1", "departure", 0, 86_000)] + arrivals)
    period = f"from={FIRST.date()}&to={FIRST.date() + timedelta(days=DAYS - 1)}"
    waits = report(f"/routes/parked/stops/s1/waits?{period}", token=None)
    assert (waits["days_measured"], waits["days_without_events"]) == (1, DAYS - 1)
    assert [len(lap["visits"]) for lap in report(f"/routes/parked/laps?date={FIRST.date()}")["laps"]] == [1] * 10


for work in [fill, read_back, mark_outages, remove_routes, reuse_id, read_with_outages, correct_plans, stand_still]:
    run_then_kill(work)
