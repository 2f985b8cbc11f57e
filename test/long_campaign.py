#!/usr/bin/env python3
# Fills the built server with ten years of weekly sessions, and then extends the first over all of
# the rest. Every screen asks for the flags and the plan that this brings. A player then tries to
# swamp it, swaps a character, and is disabled. Last, the plan is accepted.
import datetime, json, os, subprocess, time, urllib.error, urllib.request, uuid

SESSIONS, CHARACTERS = 520, 4
URL, PASSWORD = os.environ["URL"], "a-long-password"


def send(cookie, export, **arguments):
    headers = {
        "content-type": "application/json",
        "cookie": cookie,
        "origin": URL,
        "idempotency-key": str(uuid.uuid4()),
    }
    request = urllib.request.Request(f"{URL}/_calls/{export}", json.dumps(arguments).encode(), headers)
    return urllib.request.urlopen(request, timeout=30)


def call(cookie, export, **arguments):
    return json.loads(send(cookie, export, **arguments).read() or "null")


def cookie_of(reply):
    return "; ".join(header.split(";")[0] for header in reply.headers.get_all("set-cookie"))


def wait_for(find):
    for _ in range(300):
        try:
            return find()
        except (OSError, IndexError):
            time.sleep(0.1)
    return find()


def mailed_code():
    after_subject = open("server.log").read().split('"Your code to join"\n')[1]
    return after_subject.splitlines()[0].split()[-1]


def post(game_master, week):
    evening = datetime.date.today() + datetime.timedelta(weeks=week + 1)
    first_day = {"year": week // 12, "month": week % 12 + 1, "day": 1}
    session_id = call(game_master, "sessions/post", new={
        "posting": {"title": f"Week {week}", "destination": "The road", "pitch": "On and on. " * 100},
        "dates": {"evening": str(evening), "starts_at": "19:00", "first_day": first_day, "days": 3},
    })
    span = {"first": week * 30, "days": 3}
    return {"session_id": session_id, "slot": {"evening": str(evening), "span": span}}


# Creates the largest characters until one is refused, and returns that reply's status.
def flood(player):
    profile = {"name": "🎲" * 80, "calling": "🎲" * 80, "about": "🎲" * 5_000}
    for _ in range(15_000):
        try:
            call(player, "characters/create", profile=profile)
        except urllib.error.HTTPError as refusal:
            return refusal.code


def play():
    wait_for(lambda: urllib.request.urlopen(f"{URL}/healthz"))
    admin = cookie_of(send("", "account/sign_in", email="admin@example.com", password=PASSWORD))
    joining = {"name": "Ann", "email": "ann@example.com", "password": PASSWORD}
    send("", "account/join", **joining, code=None)
    ann = cookie_of(send("", "account/join", **joining, code=wait_for(mailed_code)))
    heroes = [call(ann, "characters/create", profile={"name": f"Hero {n}"}) for n in range(CHARACTERS)]

    bookings = [post(admin, week) for week in range(SESSIONS)]
    for week, booking in enumerate(bookings):
        call(ann, "sign_ups/join", seen=booking, character_id=heroes[week % CHARACTERS])

    longest = bookings[0] | {"slot": bookings[0]["slot"] | {"span": {"first": 0, "days": 9_999}}}
    foreseen = call(admin, "flags/preview", **longest)
    longest_at_seven = longest | {"starts_at": "19:00"}
    plan = call(admin, "plan/preview", **longest_at_seven)
    assert call(ann, "flags/all") == []

    # The first session then covers 9,999 days, and so reaches week 333, which starts on day 9,990.
    call(admin, "sessions/extend", seen=bookings[0], extra_days=9_996)
    flagged = [flag["session"]["title"] for flag in call(ann, "flags/all")]
    assert flagged == [f"Week {week}" for week in range(CHARACTERS, 334, CHARACTERS)], flagged
    assert call(admin, "flags/all") == foreseen

    refusal = flood(ann)
    assert call(admin, "flags/all") == foreseen
    assert refusal == 400, refusal

    queries = ["flags/all", "flags/preview", "board/upcoming", "characters/list", "timelines/of_world"]
    last = {"id": bookings[-1]["session_id"]}
    arguments = {"flags/preview": longest, "plan/preview": longest_at_seven, "board/session": last}
    for query in queries + ["plan/moves", "plan/whole", "plan/preview", "board/session"]:
        start = time.monotonic()
        call(ann, query, **arguments.get(query, {}))
        seconds = time.monotonic() - start
        print(f"{query}: {seconds * 1000:.0f} ms")
        assert seconds < 3, f"{query} is too slow"

    # All of her other characters are free for the last session.
    swaps = call(ann, "board/session", **last)["swaps"]
    assert [offer.get("refusal") for offer in swaps] == [None] * 199
    call(ann, "sign_ups/swap", seen=bookings[-1], replaced_id=heroes[-1], newcomer_id=heroes[1])
    assert [member["name"] for member in call(ann, "board/session", **last)["listing"]["party"]] == ["Hero 1"]

    [ann_id] = [person["id"] for person in call(admin, "people/list") if person["name"] == "Ann"]
    call(admin, "people/set_disabled", id=ann_id, is_disabled=True)
    assert len(call(admin, "characters/left_behind")) == 200
    assert call(admin, "flags/all") == foreseen

    # The first hero's sessions follow on, three days apart, until they catch up with week 344.
    assert call(admin, "plan/whole") == plan and plan["flags_left"] == []
    planned = [(move["title"], move["shift"]["first"]) for move in plan["moves"]]
    assert planned == [(f"Week {CHARACTERS * (n + 1)}", 9_999 + 3 * n) for n in range(85)], planned
    call(admin, "plan/accept", seen={move["session_id"]: move["shift"] for move in plan["moves"]})
    assert call(admin, "plan/whole") is None and call(admin, "flags/all") == []


settings = {
    "ADMIN_EMAIL": "admin@example.com",
    "ADMIN_PASSWORD": PASSWORD,
    "SMTP": "log",
    "MAIL_FROM": "app@example.com",
}
with open("server.log", "w") as log:
    server = subprocess.Popen([os.environ["PROGRAM"]], env=os.environ | settings, stdout=log, stderr=log)
    try:
        play()
    finally:
        server.terminate()
        server.wait()
