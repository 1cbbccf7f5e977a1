#!/usr/bin/env python3
"""Fills the built server to its quotas, and times it. Usage: slow/full_size.py PROGRAM [SCENE...]"""
import http.client
import json
import os
import subprocess
import sys
import tempfile
import time
from concurrent.futures import ThreadPoolExecutor
from datetime import datetime, timedelta, timezone

PORT = int(os.environ.get("PORT", 8391))
VOLUNTEERS, TABLES, VERSIONS, TIMES, DROP_OUTS = 9_998, 5_000, 24, 200, 1_000
FIRST_HOUR = datetime.now(timezone.utc) + timedelta(days=3)


def call(token, method, path, body=None, source=None, statuses=range(200, 300)):
    # A port that's bound can't be used again for a minute, so binding every call would run out.
    connection = http.client.HTTPConnection("127.0.0.1", PORT, 60, source and (source, 0))
    headers = {"content-type": "application/json"}
    if token:
        headers["authorization"] = f"Bearer {token}"
    connection.request(method, path, body and json.dumps(body), headers)
    reply = connection.getresponse()
    text = reply.read()
    connection.close()
    assert reply.status in statuses, (method, path, reply.status, text)
    return text.decode() if path.endswith(".csv") else json.loads(text or "null")


def timed(label, work):
    began = time.monotonic()
    result = work()
    print(f"{time.monotonic() - began:8.3f} s  {label}", flush=True)
    return result


def hours(first, count):
    starts = FIRST_HOUR + timedelta(hours=first)
    return {"starts": starts.isoformat(), "ends": (starts + timedelta(hours=count)).isoformat()}


def enroll(number, times):
    # Sign-ups are limited by address, so they come from several on the loopback network.
    login = {"name": f"player{number}", "password": "a long password"}
    token = call(None, "POST", "/join", login, f"127.0.0.{2 + number // 400}")["token"]
    call(token, "PUT", "/me/times", {"times": times})
    return token


def wait_for_booking(player):
    for _ in range(900):
        if call(player, "GET", "/me/sessions")["items"]:
            return
        time.sleep(1)
    raise TimeoutError("the last volunteer wasn't booked")


def run():
    historian = call(None, "POST", "/login", {"name": "hilda", "password": "a long password"})["token"]
    assistant = call(None, "POST", "/join", {"name": "asa", "password": "a long password"})
    call(historian, "PUT", f"/assistants/{assistant['id']}")

    # The versions come last, so that everyone is waiting for every table at once.
    times = [hours(25 * i, 24.5) for i in range(TIMES)]
    with ThreadPoolExecutor(4) as pool:
        players = timed("enroll", lambda: list(pool.map(lambda number: enroll(number, times), range(VOLUNTEERS))))
    tables = [{"place": "x" * 200, "time": hours(hour, 0.5)} for hour in range(TABLES)]
    timed("offer tables", lambda: [call(assistant["token"], "POST", "/tables", t) for t in tables])
    assert call(historian, "POST", "/tables", tables[0], statuses=[409])["error"] == "too_many_tables"
    versions = [{"name": f"v{number}", "rules": "x" * 50_000} for number in range(VERSIONS)]
    timed("add versions", lambda: [call(historian, "POST", "/versions", v) for v in versions])
    timed("book everyone", lambda: wait_for_booking(players[-1]))
    for path in ["/progress", "/versions", "/sessions?limit=200", "/tables?limit=200", "/people?limit=200"]:
        timed(path, lambda: call(historian, "GET", path))
    timed("remove the assistant", lambda: call(historian, "DELETE", f"/people/{assistant['id']}"))
    time.sleep(5)
    assert not call(historian, "GET", "/sessions?status=booked")["items"]


def run_with_saves():
    """Only the last table can be filled, and a volunteer keeps making all the others due."""
    historian = call(None, "POST", "/login", {"name": "hilda", "password": "a long password"})["token"]
    call(historian, "PUT", "/terms", {"gap_hours": 1, "notice_hours": 0, "patience_hours": 0})
    for number in range(VERSIONS):
        call(historian, "POST", "/versions", {"name": f"v{number}"})

    # Cy plays a game, and so can't be paired with a newcomer.
    soon = datetime.now(timezone.utc) + timedelta(seconds=3)
    game = {"starts": soon.isoformat(), "ends": (soon + timedelta(seconds=1)).isoformat()}
    cy, _ = enroll(0, [game]), enroll(1, [game])
    call(historian, "POST", "/tables", {"place": "x", "time": game})
    time.sleep(4)
    session = call(cy, "GET", "/me/sessions")["items"][0]["id"]
    call(historian, "POST", f"/sessions/{session}/played", {"outcome": "draw"})

    for hour in range(TABLES):
        call(historian, "POST", "/tables", {"place": "x", "time": hours(hour, 0.5)})
    near_misses = [hours(25 * i + 0.25, 0.5) for i in range(TIMES)]
    with ThreadPoolExecutor(4) as pool:
        list(pool.map(lambda number: enroll(number, near_misses), range(4, VOLUNTEERS)))
    enroll(2, [hours(0, TABLES)])
    bo = enroll(3, [hours(TABLES - 1, 0.5)])

    began, slowest = time.monotonic(), 0
    while not call(bo, "GET", "/me/sessions")["items"]:
        assert time.monotonic() - began < 900, "the pair wasn't booked"
        for times in [[hours(0, TABLES - 1)], []]:
            sent = time.monotonic()
            call(cy, "PUT", "/me/times", {"times": times})
            slowest = max(slowest, time.monotonic() - sent)
    print(f"{time.monotonic() - began:8.3f} s  book the pair\n{slowest:8.3f} s  the slowest save")


def run_with_ratings():
    """5,000 sessions are played, and each player gives the longest comment."""
    historian = call(None, "POST", "/login", {"name": "hilda", "password": "a long password"})["token"]
    call(historian, "PUT", "/terms", {"gap_hours": 1, "notice_hours": 0, "patience_hours": 0})
    for number in range(VERSIONS):
        call(historian, "POST", "/versions", {"name": f"v{number}"})

    def play(pairs):
        for pair in pairs:
            soon = datetime.now(timezone.utc) + timedelta(seconds=3)
            game = {"starts": soon.isoformat(), "ends": (soon + timedelta(microseconds=10)).isoformat()}
            for player in pair:
                call(player, "PUT", "/me/times", {"times": [game]})
            call(historian, "POST", "/tables", {"place": "x", "time": game})
        time.sleep(3)
        for pair in pairs:
            session = call(pair[0], "GET", "/me/sessions")["items"][0]["id"]
            for score, player in zip([2, 5], pair):
                call(player, "PUT", f"/me/sessions/{session}/rating", {"score": score, "comment": "\1" * 2_000})
            call(historian, "POST", f"/sessions/{session}/played", {"outcome": "draw"})

    # The first pair are removed, to make room for the last.
    first_pair = [enroll(0, []), enroll(1, [])]
    play([first_pair])
    for player in first_pair:
        call(historian, "DELETE", f"/people/{call(player, 'GET', '/me')['id']}")
    with ThreadPoolExecutor(4) as pool:
        players = list(pool.map(lambda number: enroll(number, []), range(2, 2 * TABLES)))
    timed("play and rate", lambda: play(list(zip(players[::2], players[1::2]))))

    began = time.monotonic()
    versions = timed("/comparison", lambda: call(historian, "GET", "/comparison"))["versions"]
    export = timed("/results.csv", lambda: call(historian, "GET", "/results.csv"))
    assert time.monotonic() - began < 10
    assert sum(version["ratings"] for version in versions) == len(export.splitlines()) - 1 == 2 * TABLES
    assert all(version["mean"] == version["balanced_mean"] == 3.5 for version in versions)
    timed("/sessions?limit=200", lambda: call(historian, "GET", "/sessions?limit=200"))


def run_with_corrections():
    """Two newcomers' missed session is corrected, with everyone waiting and every table on offer."""
    historian = call(None, "POST", "/login", {"name": "hilda", "password": "a long password"})["token"]
    call(historian, "PUT", "/terms", {"gap_hours": 1, "notice_hours": 0, "patience_hours": 0})
    for number in range(VERSIONS):
        call(historian, "POST", "/versions", {"name": f"v{number}"})

    soon = datetime.now(timezone.utc) + timedelta(seconds=3)
    game = {"starts": soon.isoformat(), "ends": (soon + timedelta(seconds=1)).isoformat()}
    ann, _ = enroll(0, [game, hours(0, 0.5)]), enroll(1, [game, hours(0, 0.5)])
    call(historian, "POST", "/tables", {"place": "x", "time": game})
    time.sleep(4)
    session = call(ann, "GET", "/me/sessions")["items"][0]["id"]
    call(historian, "POST", f"/sessions/{session}/missed", {"absent": []})

    # They're booked as newcomers again at the first table, and nobody can be at any other.
    for hour in range(TABLES):
        call(historian, "POST", "/tables", {"place": "x", "time": hours(hour, 0.5)})
    near_misses = [hours(25 * i + 0.25, 0.5) for i in range(TIMES)]
    with ThreadPoolExecutor(4) as pool:
        list(pool.map(lambda number: enroll(number, near_misses), range(2, VOLUNTEERS)))

    for was in ["missed", "played"]:
        correction = {"outcome": "draw", "notes": "\1" * 10_000}
        timed(f"correct a {was} session", lambda: call(historian, "POST", f"/sessions/{session}/correction", correction))
    assert [own["status"] for own in call(ann, "GET", "/me/sessions")["items"]][-2:] == ["canceled", "played"]


def run_with_drop_outs():
    """Ann drops out as often as she may, each time from the middle of a time, with every table on offer."""
    historian = call(None, "POST", "/login", {"name": "hilda", "password": "a long password"})["token"]
    call(historian, "PUT", "/terms", {"gap_hours": 1, "notice_hours": 0, "patience_hours": 0})
    call(historian, "POST", "/versions", {"name": "Race"})
    times = [hours(25 * i, 24.5) for i in range(TIMES)]
    ann, _ = enroll(0, times), enroll(1, times)

    def next_booking():
        for _ in range(6_000):
            for latest in call(ann, "GET", "/me/sessions?limit=1")["items"]:
                if latest["status"] == "booked":
                    return latest["id"]
            time.sleep(0.01)
        raise TimeoutError("Ann wasn't booked")

    for hour in range(DROP_OUTS - 1):
        call(historian, "POST", "/tables", {"place": "x", "time": hours(hour + 0.1, 0.3)})
        call(ann, "POST", f"/me/sessions/{next_booking()}/drop-out")
    call(historian, "POST", "/versions/1/retire")
    for hour in range(DROP_OUTS - 1, TABLES):
        call(historian, "POST", "/tables", {"place": "x", "time": hours(hour + 0.1, 0.3)})

    own = call(ann, "GET", "/me/times")
    assert len(own["times"]) == TIMES + DROP_OUTS - 1
    timed("send the times back", lambda: call(ann, "PUT", "/me/times", own))
    call(ann, "PUT", "/me/times", {"times": own["times"] + [hours(TABLES, 1)]}, statuses=[400])
    canceled = timed("/sessions?limit=200", lambda: call(historian, "GET", "/sessions?status=canceled&limit=200"))
    assert all(session[session["canceled_by"]]["name"] == "player0" for session in canceled["items"])

    timed("restore", lambda: call(historian, "POST", "/versions/1/restore"))
    timed("book the pair", next_booking)


SCENES = [run, run_with_saves, run_with_ratings, run_with_corrections, run_with_drop_outs]
for scene in [globals()[name] for name in sys.argv[2:]] or SCENES:
    with tempfile.TemporaryDirectory() as data:
        settings = {"PORT": str(PORT), "DATA": data, "HISTORIAN_NAME": "hilda", "HISTORIAN_PASSWORD": "a long password"}
        server = subprocess.Popen([sys.argv[1]], env=os.environ | settings, stdout=subprocess.PIPE)
        try:
            server.stdout.readline()
            timed("in all", scene)
        finally:
            server.terminate()
            server.wait()
