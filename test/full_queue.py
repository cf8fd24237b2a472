#!/usr/bin/env python3
"""Fills the built server's queue, opens a request for a third of its jobs, and restarts it.
It then blocks another third. Lastly, in a new shop, one change moves every job but the first, and
all of them are started.

Every change reviews every open request, and every consent to it, against the whole queue.
"""
import datetime
import http.cookiejar
import json
import os
import re
import subprocess
import time
import urllib.error
import urllib.request
import uuid

URL = os.environ["URL"]
PASSWORD = "a-long-password"
MAX_JOBS = 300
REQUESTS = 100
BLOCKS = 100


def wait_for(find):
    for _ in range(300):
        try:
            if found := find():
                return found
        except OSError:
            pass
        time.sleep(0.1)
    raise SystemExit("gave up waiting for the server")


def start_server(data="data"):
    settings = {
        "ADMIN_EMAIL": "lead@example.com",
        "ADMIN_PASSWORD": PASSWORD,
        "DATA": data,
        "SMTP": "log",
    }
    with open("server.log", "a") as log:
        return subprocess.Popen([os.environ["PROGRAM"]], env=os.environ | settings, stderr=log)


class Person:
    def __init__(self):
        cookies = urllib.request.HTTPCookieProcessor(http.cookiejar.CookieJar())
        self.opener = urllib.request.build_opener(cookies)

    def call(self, export, **arguments):
        headers = {
            "Content-Type": "application/json",
            "Idempotency-Key": str(uuid.uuid4()),
            "Origin": URL,
        }
        body = json.dumps(arguments).encode()
        reply = self.opener.open(urllib.request.Request(f"{URL}/_calls/{export}", body, headers))
        return json.loads(reply.read() or "null")


def mailed_codes():
    return re.findall(r"/reset#(\w+)", open("server.log").read())


def invite(lead, name):
    designer, email, earlier = Person(), f"{name}@example.com", len(mailed_codes())
    lead.call("people/invite", name=name, email=email, role="designer")
    code = wait_for(lambda: mailed_codes()[earlier:])[0]
    designer.call("reset/set_password", code=code, password=PASSWORD)
    designer.call("account/sign_in", email=email, password=PASSWORD)
    return designer


def fill_queue(lead, ann, bo):
    part = lead.call("parts/add", details={"name": "Housing", "hours": 13})
    tomorrow = datetime.datetime.now(datetime.timezone.utc).date() + datetime.timedelta(days=1)
    order = {"part_id": part, "quantity": 1, "need_by": str(tomorrow), "note": "n" * 500}
    for owner in [bo] + [lead] * (MAX_JOBS - REQUESTS - 1) + [ann] * REQUESTS:
        owner.call("orders/place", order=order)
    try:
        ann.call("orders/place", order=order)
        raise SystemExit("the queue took one job too many")
    except urllib.error.HTTPError as refusal:
        assert "The queue is full" in refusal.read().decode()


def ask_for_the_front(ann, job):
    seen = ann.call("asking/cost", number=job, ahead_of=1)["proposal"]
    return ann.call("asking/ask", seen=seen, reason="It's urgent.")


def agree(person, request):
    affected = person.call("requests/show", id=request)["affected"]
    seen = [it["setback"] for it in affected if it["is_mine"]]
    person.call("answers/agree", id=request, seen=seen, words="")


def seconds_for(work):
    began = time.monotonic()
    work()
    return time.monotonic() - began


def seconds_for_a_small_change(lead):
    part = lead.call("parts/list")[0]["id"]
    return min(
        seconds_for(lambda: lead.call("parts/set_retired", id=part, is_retired=n % 2 == 0))
        for n in range(6)
    )


def set_part_hours(lead, hours):
    part = lead.call("parts/list")[0]
    change = {"was": part["details"], "now": part["details"] | {"hours": hours}}
    lead.call("parts/change", id=part["id"], change=change)


def block(lead, job, days):
    until = datetime.datetime.now(datetime.timezone.utc).date() + datetime.timedelta(days=days)
    fields = {"until": str(until), "reason": "r" * 500}
    lead.call("blocks/set", number=job, change={"was": {"reason": ""}, "now": fields})


def held_requests(ann):
    return [it["id"] for it in ann.call("requests/open") if it["standing"] == "held"]


def open_shop():
    wait_for(lambda: urllib.request.urlopen(f"{URL}/healthz"))
    lead = Person()
    lead.call("account/sign_in", email="lead@example.com", password=PASSWORD)
    return lead, invite(lead, "ann"), invite(lead, "bo")


def put_backs(person, job):
    history = reversed(person.call("jobs/show", number=job)["history"])
    return [line for line in history if "put_back" in line["what"]]


def reverse_the_queue(lead, ann, bo):
    """Each of Ann's jobs waits only for Bo, and then passes all those ahead of it."""
    part = lead.call("parts/add", details={"name": "Grille", "hours": 8})
    today = datetime.datetime.now(datetime.timezone.utc).date()
    soon, far_off = (str(today + datetime.timedelta(days=days)) for days in (1, 700))
    order = {"part_id": part, "quantity": 1, "need_by": far_off, "note": ""}
    bo.call("orders/place", order=order | {"need_by": soon, "quantity": 2})
    for job in range(2, MAX_JOBS + 1):
        ann.call("orders/place", order=order)
        ask_for_the_front(ann, job)

    terms = bo.call("jobs/show", number=1)["terms"]
    change = {"was": terms, "now": terms | {"need_by": far_off}}
    moving = seconds_for(lambda: bo.call("orders/change", number=1, change=change))
    print(f"{MAX_JOBS - 1} moves in one change took {moving:.2f} s")
    for job in range(1, MAX_JOBS + 1):
        movers = [line["what"]["put_back"][0] for line in put_backs(bo, job)]
        assert movers == list(range(job + 1, MAX_JOBS + 1))
    assert all(line["reason"] == "It's urgent." for line in put_backs(bo, 1))


def reopen_for_two_years(lead):
    shop = lead.call("capacity/show")
    first = datetime.date.fromisoformat(shop["today"]) + datetime.timedelta(days=1)
    last = first + datetime.timedelta(weeks=104, days=-1)
    was = {"last": str(first), "hours": 8 if first.weekday() < 5 else 0, "note": ""}
    closed = {"last": str(last), "hours": 0, "note": "n" * 40}
    lead.call("capacity/set_days", first=str(first), change={"was": was, "now": closed})
    reset = seconds_for(lambda: lead.call("capacity/reset_days", first=str(first), last=str(last)))
    print(f"giving two years their usual hours took {reset:.2f} s")
    assert lead.call("capacity/show")["calendar"] == shop["calendar"]


def start_every_job(lead):
    numbers = [job["number"] for job in lead.call("queue/list")]
    slowest = max(seconds_for(lambda: lead.call("bench/start", number=job)) for job in numbers)
    done = seconds_for(lambda: lead.call("bench/finish", number=numbers[-1]))
    print(f"a start took up to {slowest:.2f} s, and finishing the last job {done:.2f} s")


server = start_server()
try:
    lead, ann, bo = open_shop()
    fill_queue(lead, ann, bo)
    requests = [ask_for_the_front(ann, job) for job in range(MAX_JOBS - REQUESTS + 1, MAX_JOBS + 1)]

    # Each request is left waiting for Bo. The two times are compared so that any machine will do.
    unanswered = seconds_for_a_small_change(lead)
    for request in requests:
        agree(lead, request)
    answered = seconds_for_a_small_change(lead)
    print(f"a small change took {unanswered:.2f} s, and {answered:.2f} s with the consents")
    assert answered < 8 * unanswered, "the consents hold up every change"

    server.terminate()
    server.wait()
    server = start_server()
    wait_for(lambda: urllib.request.urlopen(f"{URL}/healthz"))

    print(f"a move took {seconds_for(lambda: agree(bo, requests[-1])):.2f} s")
    assert [job["number"] for job in ann.call("queue/list")] == [MAX_JOBS, *range(1, MAX_JOBS)]
    assert len(ann.call("requests/open")) == REQUESTS - 1

    agree(lead, requests[0])  # That move has outgrown the lead's first yes.

    # On this figure the whole queue is made in a day, so no request has anybody left to ask.
    print(f"a slip took {seconds_for(lambda: set_part_hours(lead, 0.01)):.2f} s")
    assert held_requests(ann) == requests[:-1]
    taking_back = seconds_for(
        lambda: lead.call("answers/withhold_consent", id=requests[0], words="w" * 500)
    )
    print(f"taking back a yes took {taking_back:.2f} s")
    print(f"the asker's yes took {seconds_for(lambda: agree(ann, requests[-2])):.2f} s")
    print(f"the correction took {seconds_for(lambda: set_part_hours(lead, 13)):.2f} s")
    assert held_requests(ann) == []
    assert lead.call("requests/show", id=requests[0])["conversation"][-1]["kind"] == "took_back"
    numbers = [job["number"] for job in ann.call("queue/list")]
    assert numbers == [MAX_JOBS, MAX_JOBS - 1, *range(1, MAX_JOBS - 1)]
    assert bo.call("requests/asker_address", id=requests[0]) == "ann@example.com"

    # These leave a wait in each week of the next two years.
    slowest = max(seconds_for(lambda: block(lead, 1 + n, 7 * n + 2)) for n in range(1, BLOCKS + 1))
    with_blocks = seconds_for_a_small_change(lead)
    print(f"a block took up to {slowest:.2f} s, and a small change then took {with_blocks:.2f} s")
    assert with_blocks < 8 * answered, "the blocks hold up every change"
    planning = seconds_for(lambda: ann.call("asking/plan", number=MAX_JOBS - 2))
    print(f"the cost of every place took {planning:.2f} s")
    assert planning < 8 * answered, "the blocks hold up the choice of a place"

    jobs = ann.call("queue/list")
    blocked = [job for job in jobs if job.get("blocked_until")]
    assert [job["number"] for job in jobs] == numbers and len(blocked) == BLOCKS
    assert all(job["start"] >= job["blocked_until"] for job in blocked)
    assert len(ann.call("requests/open")) == REQUESTS - 2

    server.terminate()
    server.wait()
    server = start_server("new_data")
    lead, ann, bo = open_shop()
    reverse_the_queue(lead, ann, bo)
    reopen_for_two_years(lead)
    start_every_job(lead)
finally:
    server.terminate()
    server.wait()
