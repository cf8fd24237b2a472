#!/usr/bin/env python3
"""Fills the built server's queue, opens a request for a third of its jobs, and restarts it.

Every change reviews every open request against the whole queue, so this is its heaviest load.
"""
import datetime
import http.cookiejar
import json
import os
import re
import subprocess
import time
import urllib.error
import urllib.request
import uuid

URL = os.environ["URL"]
PASSWORD = "a-long-password"
MAX_JOBS = 300
REQUESTS = 100


def wait_for(find):
    for _ in range(300):
        try:
            if found := find():
                return found
        except OSError:
            pass
        time.sleep(0.1)
    raise SystemExit("gave up waiting for the server")


def start_server():
    settings = {
        "ADMIN_EMAIL": "lead@example.com",
        "ADMIN_PASSWORD": PASSWORD,
        "DATA": "data",
        "SMTP": "log",
    }
    with open("server.log", "a") as log:
        return subprocess.Popen([os.environ["PROGRAM"]], env=os.environ | settings, stderr=log)


class Person:
    def __init__(self):
        cookies = urllib.request.HTTPCookieProcessor(http.cookiejar.CookieJar())
        self.opener = urllib.request.build_opener(cookies)

    def call(self, export, **arguments):
        headers = {
            "Content-Type": "application/json",
            "Idempotency-Key": str(uuid.uuid4()),
            "Origin": URL,
        }
        body = json.dumps(arguments).encode()
        reply = self.opener.open(urllib.request.Request(f"{URL}/_calls/{export}", body, headers))
        return json.loads(reply.read() or "null")


def sign_in_both():
    lead, ann = Person(), Person()
    lead.call("account/sign_in", email="lead@example.com", password=PASSWORD)
    lead.call("people/invite", name="Ann", email="ann@example.com", role="designer")
    code = wait_for(lambda: re.search(r"/reset#(\w+)", open("server.log").read()))[1]
    ann.call("reset/set_password", code=code, password=PASSWORD)
    ann.call("account/sign_in", email="ann@example.com", password=PASSWORD)
    return lead, ann


def fill_queue(lead, ann):
    part = lead.call("parts/add", details={"name": "Housing", "hours": 13})
    tomorrow = datetime.datetime.now(datetime.timezone.utc).date() + datetime.timedelta(days=1)
    order = {"part_id": part, "quantity": 1, "need_by": str(tomorrow), "note": "n" * 500}
    for number in range(MAX_JOBS):
        (lead if number < MAX_JOBS - REQUESTS else ann).call("orders/place", order=order)
    try:
        ann.call("orders/place", order=order)
        raise SystemExit("the queue took one job too many")
    except urllib.error.HTTPError as refusal:
        assert "The queue is full" in refusal.read().decode()


def ask_for_the_front(ann, job):
    places = ann.call("asking/plan", number=job)["places"]
    setbacks = [place["effect"] for place in places if place["is_hurt"]]
    seen = {"job": job, "ahead_of": 1, "finish": places[0]["finish"], "setbacks": setbacks}
    return ann.call("asking/ask", seen=seen, reason="It's urgent.")


def agree(lead, request):
    affected = lead.call("requests/show", id=request)["affected"]
    seen = [it["setback"] for it in affected if it["is_mine"]]
    began = time.monotonic()
    lead.call("answers/agree", id=request, seen=seen, words="")
    print(f"a move with {REQUESTS} requests open took {time.monotonic() - began:.2f} s")


server = start_server()
try:
    wait_for(lambda: urllib.request.urlopen(f"{URL}/healthz"))
    lead, ann = sign_in_both()
    fill_queue(lead, ann)
    requests = [ask_for_the_front(ann, job) for job in range(MAX_JOBS - REQUESTS + 1, MAX_JOBS + 1)]

    server.terminate()
    server.wait()
    server = start_server()
    wait_for(lambda: urllib.request.urlopen(f"{URL}/healthz"))

    agree(lead, requests[-1])
    assert [job["number"] for job in ann.call("queue/list")] == [MAX_JOBS, *range(1, MAX_JOBS)]
    assert len(ann.call("requests/open")) == REQUESTS - 1
finally:
    server.terminate()
    server.wait()
