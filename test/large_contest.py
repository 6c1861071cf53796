#!/usr/bin/env python3
"""Runs a very large contest through the built server, from an empty folder to published results.

It works out each division, time and winner by itself, and fails if the server disagrees or is slow.
"""
import http.client
import json
import os
import random
import re
import subprocess
import time
from datetime import date, datetime, timedelta, timezone

DANCERS, ROUTINES, SLOWEST_CALL_SECONDS = 1000, 500, 10
AGE_GROUPS = [("mini", 0), ("petite", 7), ("junior", 9), ("teen", 12), ("senior", 15)]
SIZES = [("solo", 1), ("duo_trio", 2), ("small_group", 4), ("large_group", 10)]
PORT, PASSWORD = int(os.environ["PORT"]), "a-long-password"

# It's around midday in this zone, so the date can't change while the script runs.
HOURS_AHEAD = 12 - datetime.now(timezone.utc).hour
TODAY = (datetime.now(timezone.utc) + timedelta(hours=HOURS_AHEAD)).date()
TIME_ZONE = f"Etc/GMT{-HOURS_AHEAD:+d}"

slowest = {}


class Client:
    cookie = ""

    def call(self, export, **arguments):
        started = time.monotonic()
        connection = http.client.HTTPConnection("127.0.0.1", PORT, timeout=30)
        headers = {"content-type": "application/json", "origin": os.environ["URL"]}
        connection.request(
            "POST", f"/_calls/{export}", json.dumps(arguments), {**headers, "cookie": self.cookie}
        )
        reply = connection.getresponse()
        body = reply.read()
        connection.close()
        assert reply.status < 300, (export, reply.status, body)
        self.cookie = (reply.getheader("set-cookie") or self.cookie).split(";")[0]
        slowest[export] = max(slowest.get(export, 0), time.monotonic() - started)
        return json.loads(body or "null")

    def html(self, path):
        connection = http.client.HTTPConnection("127.0.0.1", PORT, timeout=30)
        connection.request("GET", path, headers={"accept": "text/html", "cookie": self.cookie})
        reply = connection.getresponse()
        assert reply.status == 200, (path, reply.status)
        return reply.read().decode()


def signed_in(name):
    client = Client()
    client.call("account/sign_in", email=f"{name}@example.com", password=PASSWORD)
    return client


def eventually(attempt):
    for _ in range(300):
        try:
            return attempt()
        except (ConnectionError, IndexError):
            time.sleep(0.1)
    return attempt()


def invite_judge(director):
    """With SMTP=log, the server prints the invitation in its log."""
    director.call("people/invite", name="Jo", email="jo@example.com", role="judge")
    code = eventually(lambda: re.findall(r"/reset#([\w.-]+)", open("server.log").read())[0])
    Client().call("reset/set_password", code=code, password=PASSWORD)
    return signed_in("jo")


def age_of(born: date):
    return TODAY.year - born.year - ((TODAY.month, TODAY.day) < (born.month, born.day))


def rank(groups, number):
    return sum(number >= least for _, least in groups) - 1


def division_of(ages):
    group = max(rank(AGE_GROUPS, sum(ages) // len(ages)), rank(AGE_GROUPS, max(ages)) - 1)
    return {"age_group": AGE_GROUPS[group][0], "size": SIZES[rank(SIZES, len(ages))][0]}


def add_dancers(director, rng):
    """Returns each dancer's age and id, youngest first."""
    letters = str.maketrans("0123456789", "abcdefghij")  # A pasted name can't have a digit.
    born = {
        f"Dancer {n}".translate(letters): TODAY - timedelta(days=rng.randrange(4 * 365, 19 * 365))
        for n in range(DANCERS)
    }
    director.call("pasted_roster/add", lines="\n".join(f"{n}\t{b}" for n, b in born.items()))
    roster = [listed["dancer"] for listed in director.call("dancers/list")]
    return sorted((age_of(born[dancer["name"]]), dancer["id"]) for dancer in roster)


def proposal(cast, routine_id=None):
    division = division_of([age for age, _ in cast])
    return {"routine_id": routine_id, "cast": [id for _, id in cast], "division": division}


def enter_routines(director, roster, rng):
    """The server refuses each one unless it agrees about the division."""
    for number in range(ROUTINES):
        start = rng.randrange(DANCERS - 300)
        cast = rng.sample(roster[start : start + 300], rng.choice([1, 1, 2, 3, 4, 9, 10, 40]))
        length = "%d:%02d" % divmod(rng.randint(30, 600), 60)
        director.call(
            "routines/enter",
            shown=proposal(cast),
            details={"title": f"Routine {number}", "style": "jazz", "length": length},
        )


class Stage:
    """The ticket's timetable, for a start at 09:00, a 0:30 changeover and 30:00 to change."""

    def __init__(self):
        self.ended, self.was_routine, self.came_off = 9 * 3600, False, {}

    def begins(self, item):
        due = self.ended + (30 if self.was_routine and not item["is_break"] else 0)
        return max([due] + [self.came_off[id] + 1800 for id in item["cast"] if id in self.came_off])

    def put_on(self, item):
        begins = self.begins(item)
        self.ended, self.was_routine = begins + item["seconds"], not item["is_break"]
        self.came_off.update(dict.fromkeys(item["cast"], self.ended))
        return item["id"], begins


def arrange_show(director):
    entered = director.call("entries/list")
    groups = [name for name, _ in AGE_GROUPS]
    age = {entry["id"]: groups.index(entry["division"]["age_group"]) for entry in entered}
    for entry in entered[::25]:
        id = director.call("breaks/add", details={"title": "Break", "minutes": 10})
        director.call("running_order/move", id=id, before=entry["id"])

    shown = director.call("running_order/current")
    settings = {"start": "09:00", "changeover_seconds": 30, "changing_minutes": 30}
    director.call("running_order/set_timing", change={"was": shown["settings"], "now": settings})

    items = [row["slot"]["item"] for row in shown["rows"]]
    stage, left, expected = Stage(), [item for item in items if not item["is_break"]], []
    for item in items:
        if not item["is_break"]:
            item = min(left, key=lambda it: (age[it["id"]], stage.begins(it), -len(it["cast"])))
            left.remove(item)
        expected.append(stage.put_on(item))

    director.call("running_order/arrange")
    rows = director.call("running_order/current")["rows"]
    assert [(row["id"], row["slot"]["begins"]) for row in rows] == expected


def recast(director, id, cast):
    lineup = director.call("entries/one", id=id)["lineup"]
    director.call("routines/change_cast", seen=lineup, shown=proposal(cast, id))


def show_items(director):
    return [row["slot"]["item"] for row in director.call("running_order/current")["rows"]]


def end_of(items):
    stage = Stage()
    for item in items:
        stage.put_on(item)
    return stage.ended


def replace_star(director, roster):
    """Puts the youngest dancer in every routine, replaces them with the oldest, and undoes it all."""
    by_id, star, stand_in = {dancer[1]: dancer for dancer in roster}, roster[0][1], roster[-1][1]
    entered = {item["id"]: item["cast"] for item in show_items(director) if not item["is_break"]}
    for id, cast in entered.items():
        recast(director, id, [by_id[it] for it in dict.fromkeys(cast + [star])])

    before, after, expected = show_items(director), show_items(director), []
    for item in after:
        if stand_in in item["cast"]:
            expected.append(None)
        elif not item["is_break"]:
            item["cast"] = [stand_in if id == star else id for id in item["cast"]]
            expected.append(proposal([by_id[id] for id in item["cast"]], item["id"]))

    shown = director.call("replacements/preview", absent_id=star, stand_in_id=stand_in)
    assert [line["change"].get("proposal") for line in shown["lines"]] == expected
    assert shown["shift"] == end_of(after) - end_of(before)
    director.call("replacements/save", seen=shown["replacement"])
    assert show_items(director) == after
    director.call("dancers/list")
    for id, cast in entered.items():
        recast(director, id, [by_id[it] for it in cast])


def score_routines(judge, rng):
    """Returns the ids of the routines that should win."""
    by_division = {}
    for sheet in judge.call("scoring/panel")["sheets"]:
        marks = {"technique": rng.randint(20, 40), "performance": 25, "choreography": 22}
        judge.call("scoring/score", seen=sheet["lineup"], card={"marks": marks, "comment": ""})
        totals = by_division.setdefault(str(sheet["entry"]["division"]), {})
        totals[sheet["entry"]["id"]] = sum(marks.values())

    contested = [totals for totals in by_division.values() if len(totals) > 1]
    return {id for totals in contested for id in totals if totals[id] == max(totals.values())}


def rescore_some(director, judge):
    """Clears every tenth score, and has the judge give it again."""
    for sheet in judge.call("scoring/panel")["sheets"][::10]:
        id = sheet["entry"]["id"]
        director.call("scoring/clear", seen=director.call("entries/one", id=id)["to_clear"])
        assert director.call("entries/one", id=id)["is_cleared"]
        judge.call("scoring/score", seen=sheet["lineup"], card=sheet["card"])


def check_drawn_desk(director, judge):
    """Only the built server draws screens, and it can't know of a correction on a judge's device."""
    details = {"title": "Encore", "style": "jazz", "length": "3:00"}
    dancer = director.call("dancers/list")[0]["dancer"]
    director.call("routines/enter", shown=proposal([(dancer["age"], dancer["id"])]), details=details)
    score_routines(judge, random.Random(1))

    # A busy machine may send the page undrawn.
    pages = (judge.html("/scoring") for _ in range(50))
    assert "nothing left" not in next(page for page in pages if "1 of 1 scored" in page)


def run_contest():
    rng, director = random.Random(1), eventually(lambda: signed_in("director"))
    details = {"name": "Nationals", "date": str(TODAY), "time_zone": TIME_ZONE}
    director.call("contest/create", details=details)
    roster = add_dancers(director, rng)
    enter_routines(director, roster, rng)
    arrange_show(director)
    recast(director, director.call("entries/list")[0]["id"], roster)
    replace_star(director, roster)

    judge = invite_judge(director)
    winners = score_routines(judge, rng)
    rescore_some(director, judge)
    director.call("contest/overview")
    results = director.call("results/of")
    director.call("results/publish", seen=results["to_publish"])
    placings = results["placings"]
    assert len(placings) == ROUTINES and director.call("results/of")["is_published"]
    assert {placing["entry"]["id"] for placing in placings if placing["is_winner"]} == winners

    # That contest's desk is too large for the server to draw.
    director.call("contest/create", details=details)
    check_drawn_desk(director, judge)


# play.sh starts at the same time, and now and then fails to delete Chromium's folder if this is
# keeping the disk busy. So it gets a head start.
time.sleep(5)

settings = {"ADMIN_EMAIL": "director@example.com", "ADMIN_PASSWORD": PASSWORD, "SMTP": "log"}
with open("server.log", "w") as log:
    server = subprocess.Popen(
        os.environ["PROGRAM"], env={**os.environ, **settings}, stdout=log, stderr=log
    )
try:
    run_contest()
finally:
    server.terminate()
    server.wait()

for export, seconds in slowest.items():
    print(f"{seconds * 1000:6.0f} ms  {export}")
assert max(slowest.values()) < SLOWEST_CALL_SECONDS
