#!/usr/bin/env python3
"""Runs two copies of the built server on one database. Riders race across them, and then each route
gets the largest input that it allows. Last, a route with 5,000 trips is corrected as riders send
more. Each check adds the rows that it needs, so they can run in any order."""
import json
import os
import random
import subprocess
import threading
import time
import urllib.error
import urllib.request
from concurrent.futures import ThreadPoolExecutor
from datetime import datetime, timedelta, timezone

ADMIN = "the-admin-token-for-this-script"
PORTS = [int(os.environ["PORT"]), int(os.environ["PORT"]) + 1]
BANDS = ["morning", "midday", "evening", "night"]


def send(token, method, path, body=None, copy=0):
    """Returns the status and the body."""
    request = urllib.request.Request(
        f"http://127.0.0.1:{PORTS[copy]}{path}",
        data=None if body is None else json.dumps(body).encode(),
        headers={"authorization": f"Bearer {token}", "content-type": "application/json"},
        method=method,
    )
    try:
        with urllib.request.urlopen(request, timeout=60) as reply:
            return reply.status, json.load(reply)
    except urllib.error.HTTPError as refusal:
        return refusal.code, json.load(refusal)


def ok(token, method, path, body=None):
    status, reply = send(token, method, path, body)
    assert status in (200, 201), (method, path, status, reply)
    return reply


def every_item(path):
    page = ok(ADMIN, "GET", path)
    items = page["items"]
    while page.get("next"):
        page = ok(ADMIN, "GET", f"{path}{'&' if '?' in path else '?'}after={page['next']}")
        items += page["items"]
    return items


def wait_until_up(port):
    for _ in range(300):
        try:
            return urllib.request.urlopen(f"http://127.0.0.1:{port}/healthz", timeout=5).close()
        except OSError:
            time.sleep(0.1)
    raise TimeoutError("the server didn't start")


def new_volunteer(name):
    account_id = ok(ADMIN, "POST", "/accounts", {"name": name, "role": "volunteer"})["id"]
    return account_id, ok(ADMIN, "POST", f"/accounts/{account_id}/token")["token"]


def new_order(route_ids):
    surveys = [{"route_id": r, "direction": "outbound", "band": b} for r in route_ids for b in BANDS]
    return ok(ADMIN, "POST", "/orders", {"title": "Order", "surveys": surveys})


def trip(route_id, stops, at, fare=2.5):
    """A ride of one second. `at` may be a little ahead, as a phone's clock may."""
    return {
        "route_id": route_id,
        "direction": "outbound",
        "boarded_at": at.isoformat(timespec="milliseconds"),
        "alighted_at": (at + timedelta(seconds=1)).isoformat(timespec="milliseconds"),
        "fare": fare,
        "stops": stops,
    }


def riders_race():
    stops = ["Circle", "Kaneshie", "Odorkor", "Mallam"]
    route_id = ok(ADMIN, "POST", "/routes", {"name": "Circle to Mallam", "outbound": stops})["id"]
    new_order([route_id])
    riders = [new_volunteer(f"Rider {n}") for n in range(8)]
    ride = trip(route_id, stops, datetime.now(timezone.utc))
    owed_before = every_item("/repayments")

    # Each rider sends their one ride to both copies at once.
    with ThreadPoolExecutor(16) as pool:
        replies = list(pool.map(lambda n: send(riders[n // 2][1], "POST", "/trips", ride, n % 2), range(16)))
        assert sorted(status for status, _ in replies) == [201] * 8 + [409] * 8, replies

        owed = [each for each in every_item("/repayments") if each not in owed_before]
        assert len(owed) == 2 and owed[0]["volunteer_id"] != owed[1]["volunteer_id"], owed

        body = {"volunteer_id": owed[0]["volunteer_id"]}
        replies = list(pool.map(lambda n: send(ADMIN, "POST", "/payouts", body, n % 2), range(8)))
        assert sorted(status for status, _ in replies) == [201] + [409] * 7, replies


def take_backs_race_corrections():
    riders = [new_volunteer(f"Unsure {n}") for n in range(6)]
    start = (datetime.now(timezone.utc) + timedelta(minutes=1)).replace(second=0, microsecond=0)
    for turn in range(6):
        route = {"name": "Race", "outbound": ["A", "B"]}
        route_id = ok(ADMIN, "POST", "/routes", route)["id"]
        order = new_order([route_id])
        if turn % 2:
            ok(ADMIN, "POST", f"/orders/{order['id']}/close")
        ride = trip(route_id, ["A", "X", "Y"], start + timedelta(seconds=turn))
        trips = [ok(token, "POST", "/trips", ride) for _, token in riders]

        # The correction makes witnesses of the first two trips that are still there.
        with ThreadPoolExecutor(7) as pool:
            correction = {**route, "outbound": ["A", "X"], "version": 1}
            corrected = pool.submit(ok, ADMIN, "PUT", f"/routes/{route_id}", correction)
            time.sleep(turn / 500)
            replies = list(pool.map(
                lambda n: send(riders[n][1], "POST", f"/trips/{trips[n]['id']}/withdraw", None, n % 2), range(6)))
            corrected.result()

        assert all(status == 200 or reply.get("code") == "trip_counted" for status, reply in replies), replies
        kept = [rider_id for (rider_id, _), (status, _) in zip(riders, replies) if status != 200]
        path = f"/surveys/{trips[0]['survey_id']}"
        assert ok(ADMIN, "GET", path)["legs"][0]["witnesses"] == kept
        assert [each["volunteers"] for each in every_item(f"{path}/detours")] == ([len(kept)] if kept else [])


def ids(path):
    return [item["id"] for item in every_item(path)]


def largest_route():
    """Its first 200 spellings are of its outbound stops, in order."""
    rng = random.Random(1)

    def longest_names(count):
        return ["".join(chr(rng.randrange(0x20000, 0x2A000)) for _ in range(100)) for _ in range(count)]

    stops = longest_names(200)
    spellings = [{"name": name, "stop": stop} for name, stop in zip(longest_names(400), stops * 2)]
    return {"name": stops[0], "outbound": stops, "inbound": longest_names(200), "spellings": spellings}


def misspelled(route):
    return [spelling["name"] for spelling in route["spellings"][:200]]


def assign_all(rider_id, order):
    return [
        ok(ADMIN, "POST", "/assignments", {"volunteer_id": rider_id, "survey_id": survey["id"]})["id"]
        for survey in order["surveys"]
    ]


def largest_order():
    routes_before, assignments_before, trips_before = map(ids, ["/routes", "/assignments", "/trips"])
    route = largest_route()
    route_ids = [ok(ADMIN, "POST", "/routes", route)["id"] for _ in range(50)]
    assert ids("/routes") == routes_before + route_ids
    order = new_order(route_ids)
    assert len(order["surveys"]) == 200

    # Ama is assigned every survey, and rides each route once. Kofi confirms the first.
    (ama_id, ama), (_, kofi) = map(new_volunteer, ["Ama", "Kofi"])
    assignment_ids = assign_all(ama_id, order)
    now = datetime.now(timezone.utc)
    rides = [
        trip(route_id, route["outbound"], now + timedelta(seconds=n), fare=1000)
        for n, route_id in enumerate(route_ids)
    ]
    trip_ids = [ok(ama, "POST", "/trips", ride)["id"] for ride in rides]
    confirming_id = ok(kofi, "POST", "/trips", rides[0])["id"]

    assert ids("/trips") == trips_before + trip_ids + [confirming_id]
    assert ids(f"/trips?volunteer_id={ama_id}") == trip_ids
    assert ids("/assignments") == assignments_before + assignment_ids
    legs_left = [each["legs_left"] for each in every_item(f"/assignments?volunteer_id={ama_id}")]
    assert sorted(legs_left) == [[]] * 50 + [list(range(199))] * 150
    assert ok(ADMIN, "POST", "/payouts", {"volunteer_id": ama_id, "max_fare": 1000})["total"] == 50_000
    report = ok(ADMIN, "GET", f"/orders/{order['id']}")
    assert sum(not survey["unconfirmed"] for survey in report["surveys"]) == 1


def ride_three_ways(route):
    """Adds the route. Ama rides it all, Kofi misspells every stop, and Yaw skips every second one.
    Returns the survey's path, and Kofi's token and ride."""
    route_id = ok(ADMIN, "POST", "/routes", route)["id"]
    new_order([route_id])
    ama, kofi, yaw = (new_volunteer(name)[1] for name in ["Ama", "Kofi", "Yaw"])
    whole = trip(route_id, route["outbound"], datetime.now(timezone.utc))
    kofis_ride = {**whole, "stops": misspelled(route)}
    path = f"/surveys/{ok(ama, 'POST', '/trips', whole)['survey_id']}"
    assert len(ok(kofi, "POST", "/trips", kofis_ride)["credited_legs"]) == 199
    ok(yaw, "POST", "/trips", {**whole, "stops": route["outbound"][::2]})
    return path, kofi, kofis_ride


def largest_survey_reports():
    path, _, _ = ride_three_ways(largest_route())
    assert ok(ADMIN, "GET", path)["unconfirmed"] == []

    # Yaw disagrees with the others after 99 stops, and before 99.
    assert len(every_item(f"{path}/disagreements")) == 198
    assert len(every_item(f"{path}/detours")) == 99


def largest_correction_of_spellings():
    route = largest_route()
    path, kofi, ride = ride_three_ways(route)

    # Without its spellings, all of Kofi's hops are detours, as Yaw's are.
    ok(ADMIN, "PUT", f"/routes/{ride['route_id']}", {**route, "spellings": [], "version": 1})
    assert len(every_item(f"{path}/detours")) == 99 + 199
    assert send(kofi, "POST", "/trips", ride)[1]["code"] == "same_ride"


def largest_correction_of_assigned_stops():
    route = largest_route()
    stops = route["outbound"]
    route_id = ok(ADMIN, "POST", "/routes", route)["id"]
    ama_id, ama = new_volunteer("Ama")
    assign_all(ama_id, new_order([route_id]))

    # Ama is assigned every stop, and only the last is lost.
    shorter = {**route, "outbound": stops[:-1], "spellings": [], "version": 1}
    status, refusal = send(ADMIN, "PUT", f"/routes/{route_id}", shorter)
    assert (status, refusal["code"]) == (409, "stop_assigned") and stops[-1] in refusal["error"]

    # She's still assigned the old stops once the route is turned around.
    turned = ok(ADMIN, "PUT", f"/routes/{route_id}", {"name": "Turned", "outbound": stops[::-1], "version": 1})
    assert (turned["spellings"], turned["inbound"]) == (route["spellings"], route["inbound"])
    ok(ama, "POST", "/trips", trip(route_id, stops, datetime.now(timezone.utc), fare=1000))
    legs_left = [each["legs_left"] for each in every_item(f"/assignments?volunteer_id={ama_id}")]
    assert sorted(legs_left) == [[]] + [list(range(199))] * 3
    assert ok(ADMIN, "POST", "/payouts", {"volunteer_id": ama_id})["total"] == 1000


def largest_late_trip():
    stops = [chr(0x20000 + n) * 100 for n in range(200)]
    route = {"name": "Late", "outbound": stops}
    route_id = ok(ADMIN, "POST", "/routes", route)["id"]
    survey_ids = {survey["band"]: survey["id"] for survey in new_order([route_id])["surveys"]}

    # The ride began as the last band ended, whatever the time is now.
    now = datetime.now(timezone.utc)
    ended = dict(zip([10, 15, 20, 5], BANDS))
    boarded_at = now.replace(minute=0, second=0, microsecond=0)
    while boarded_at.hour not in ended:
        boarded_at -= timedelta(hours=1)
    survey_id = survey_ids[ended[boarded_at.hour]]
    ride = {**trip(route_id, stops, now + timedelta(minutes=1)), "boarded_at": boarded_at.isoformat()}

    riders = [new_volunteer(f"Kept waiting {n}") for n in range(4)]
    for rider_id, _ in riders:
        ok(ADMIN, "POST", "/assignments", {"volunteer_id": rider_id, "survey_id": survey_id})
    with ThreadPoolExecutor(8) as pool:
        replies = list(pool.map(lambda n: send(riders[n // 2][1], "POST", "/trips", ride, n % 2), range(8)))
    assert [reply["code"] for status, reply in replies if status != 201] == ["same_ride"] * 4, replies

    ok(ADMIN, "PUT", f"/routes/{route_id}", {**route, "version": 1})
    trips = every_item(f"/trips?survey_id={survey_id}")
    assert [(each["verdict"], each["is_late"]) for each in trips] == [("assigned", True)] * 4
    assert [each["status"] for each in every_item(f"/assignments?survey_id={survey_id}")] == ["ridden"] * 4
    assert {leg["status"] for leg in ok(ADMIN, "GET", f"/surveys/{survey_id}")["legs"]} == {"unreported"}


def largest_take_back():
    first, others = ([chr(base + n) * 100 for n in range(199)] for base in (0x20000, 0x21000))
    route_id = ok(ADMIN, "POST", "/routes", {"name": "Astray", "outbound": ["A", "B"]})["id"]
    new_order([route_id])
    _, rider = new_volunteer("Astray")

    # Of these trips, which all begin in one minute, only the last has the hops of the first.
    start = (datetime.now(timezone.utc) + timedelta(minutes=1)).replace(second=0, microsecond=0)
    trips = []
    for n, stops in enumerate([first] + [others] * 48 + [first]):
        trips.append(ok(rider, "POST", "/trips", trip(route_id, ["A"] + stops, start + timedelta(seconds=n))))
    for taken, detours in [(trips[0], 2 * 199), (trips[-1], 199)]:
        assert ok(rider, "POST", f"/trips/{taken['id']}/withdraw") == taken
        assert len(every_item(f"/surveys/{taken['survey_id']}/detours")) == detours


def busy_correction():
    listed = [f"Stop {n}" for n in range(40)]
    real = listed[:20] + ["Lapaz"] + listed[20:]
    route_id = ok(ADMIN, "POST", "/routes", {"name": "Busy", "outbound": listed})["id"]
    new_order([route_id])
    riders = [new_volunteer(f"Regular {n}")[1] for n in range(50)]
    newcomers = [new_volunteer(f"Newcomer {n}")[1] for n in range(4)]

    # The rides begin in one minute, so they're all in one band.
    start = (datetime.now(timezone.utc) + timedelta(minutes=1)).replace(second=0, microsecond=0)

    def ride(rider, n, stops):
        boarded_at = start + timedelta(milliseconds=10 * n)
        alighted_at = (boarded_at + timedelta(milliseconds=10)).isoformat(timespec="milliseconds")
        body = {**trip(route_id, stops, boarded_at), "alighted_at": alighted_at}
        status, reply = send(rider, "POST", "/trips", body, n % 2)
        assert status == 201, reply
        return reply

    corrected = threading.Event()

    def keep_riding(rider):
        sent = 0
        while sent < 100 and not corrected.wait(0.1 + sent / 100):
            ride(rider, sent, [listed[19], "Lapaz", "Elsewhere"])
            sent += 1
        return sent

    with ThreadPoolExecutor(4) as pool:
        trips = list(pool.map(lambda n: ride(riders[n % 50], n // 50, real), range(5000)))
        riding = [pool.submit(keep_riding, rider) for rider in newcomers]
        time.sleep(0.5)
        body = {"name": "Busy", "outbound": listed[:20] + ["La Paz"] + listed[20:], "version": 1}
        ok(ADMIN, "PUT", f"/routes/{route_id}", {**body, "spellings": [{"name": "Lapaz", "stop": "La Paz"}]})
        corrected.set()
        assert all(0 < each.result() < 100 for each in riding), "the correction waited for the riders to stop"

    path = f"/surveys/{trips[0]['survey_id']}"
    by_id = sorted(trips, key=lambda each: each["id"])
    first_two = list(dict.fromkeys(each["volunteer_id"] for each in by_id))[:2]
    assert [leg["witnesses"] for leg in ok(ADMIN, "GET", path)["legs"]] == [first_two] * 40
    assert every_item(f"{path}/detours") == [{"from": "La Paz", "to": "Elsewhere", "volunteers": 4}]


servers = []
try:
    for port in PORTS:
        settings = {**os.environ, "PORT": str(port), "ADMIN_TOKEN": ADMIN}
        servers.append(subprocess.Popen([os.environ["PROGRAM"]], env=settings))
    for port in PORTS:
        wait_until_up(port)
    riders_race()
    largest_order()
    largest_survey_reports()
    largest_correction_of_spellings()
    largest_correction_of_assigned_stops()
    largest_late_trip()
    largest_take_back()
    take_backs_race_corrections()
    busy_correction()
finally:
    for server in servers:
        server.terminate()
        server.wait()
