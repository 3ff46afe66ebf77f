#!/usr/bin/env python3
# Gives the built server the most lessons that a group can have, exchanges a seat, moves them all,
# and gives them all up and takes them back.
import json, os, subprocess, time, urllib.request, uuid

URL = os.environ["URL"]
browser = urllib.request.build_opener(urllib.request.HTTPCookieProcessor())


def call(export, **arguments):
    headers = {"content-type": "application/json", "origin": URL, "idempotency-key": str(uuid.uuid4())}
    request = urllib.request.Request(f"{URL}/_calls/{export}", json.dumps(arguments).encode(), headers)
    began = time.monotonic()
    reply = browser.open(request, timeout=60).read()
    print(f"{export} took {time.monotonic() - began:.2f} s")
    return json.loads(reply or "null")


def wait_for_server():
    for _ in range(300):
        try:
            return browser.open(f"{URL}/healthz")
        except OSError:
            time.sleep(0.1)


def add_group(name, first_date):
    group = call("groups/add", name=name)
    for number in range(10):
        call("people/invite", name=name, email=f"{name}{number}@example.com", role="employee")
    members = [person["id"] for person in call("people/list") if person["name"] == name]
    for member in members:
        call("people/set_group", id=member, group_id=group)
    slot = {"date": first_date, "start": "12:00", "end": "13:00", "room": ""}
    call("sessions/add", group_id=group, first_lesson=1, last_lesson=999, slot=slot, also_on=[])
    return members[0], call("sessions/of_group", group_id=group)


def exchange_a_seat():
    call("account/sign_in", email="admin@example.com", password="a-password")
    year = time.gmtime().tm_year + 2
    visitor, oak = add_group("oak", f"{year}-03-01")
    host, elm = add_group("elm", f"{year}-03-10")
    preview = call("sessions/preview_postponing", group_id=oak[0]["group"]["id"], lesson=1)
    call("sessions/postpone", seen=oak[0], digest=preview["digest"])
    call("seats/give_up", person_id=host, seen=elm[500])
    plan = call("timetable/of", person_id=visitor)["plans"][500]
    call("seats/book_makeup", person_id=visitor, seen=plan["choices"][0]["session"])
    roster = call("rosters/one", group_id=elm[500]["group"]["id"], lesson=501)
    assert [it["member"]["name"] for it in roster["attending"]] == ["elm"] * 9 + ["oak"]

    # The longest closure moves every session.
    closing = {"first_day": f"{year}-03-01", "last_day": f"{year}-05-29", "reason": "Strike"}
    preview = call("closures/preview", closing=closing)
    assert len(preview["moved"]) == 2 * 999
    call("closures/add", closing=closing, digest=preview["digest"])
    schedules = [call("sessions/of_group", group_id=it[0]["group"]["id"]) for it in (oak, elm)]
    assert schedules[0] + schedules[1] == preview["moved"]

    # The longest vacation has every lesson.
    days = {"first_day": "0001-01-01", "last_day": "9999-12-31"}
    for export, side in [("go_away", "left"), ("come_back", "joined")]:
        outcome = call(f"vacations/{export}", person_id=visitor, days=days)
        assert [it[side]["lesson"] for it in outcome["changes"]] == list(range(1, 1000))
    assert [it["joined"] for it in outcome["changes"]] == schedules[0]


settings = {"ADMIN_EMAIL": "admin@example.com", "ADMIN_PASSWORD": "a-password", "SMTP": "log"}
server = subprocess.Popen([os.environ["PROGRAM"]], env=os.environ | settings)
try:
    wait_for_server()
    exchange_a_seat()
finally:
    server.terminate()
    server.wait()
