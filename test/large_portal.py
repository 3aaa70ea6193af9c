#!/usr/bin/env python3
"""Fills the built server with more factories than one auditor could visit, sends the largest fix and
reads its mail, extends a deadline a day at a time for a year, and withdraws their visit."""
import datetime
import http.client
import json
import os
import re
import subprocess
import time
import uuid

FACTORIES = 200
VISIT_DAYS = [f"{year}-03-01" for year in range(2016, 2026)]
TOPICS = "fire building machines chemicals protection welfare hours wages hiring voice waste records".split()
LONGEST_NOTE = "é" * 2000
RETURNS_PER_FINDING = 20
PASSWORD = "a long enough password"


class Person:
    def __init__(self, email=None):
        self.cookie = ""
        if email:
            self.call("account/sign_in", email=email, password=PASSWORD)

    def request(self, method, path, body=None, content_type="application/json"):
        connection = http.client.HTTPConnection("127.0.0.1", int(os.environ["PORT"]), timeout=60)
        headers = {"content-type": content_type, "cookie": self.cookie, "origin": os.environ["URL"]}
        connection.request(method, path, body, {**headers, "idempotency-key": str(uuid.uuid4())})
        reply = connection.getresponse()
        self.cookie = reply.getheader("set-cookie", self.cookie).split(";")[0]
        content = reply.read()
        assert reply.status == 200, (path, reply.status, content)
        return content

    def call(self, export, **arguments):
        return json.loads(self.request("POST", f"/_calls/{export}", json.dumps(arguments)))


def eventually(attempt):
    for _ in range(600):
        try:
            return attempt()
        except (ConnectionError, IndexError):
            time.sleep(0.1)
    return attempt()


def add_factory(auditor, name):
    factory_id = auditor.call("factories/add", details={"name": name, "place": "Porto", "time_zone": "Europe/Lisbon"})
    for day in VISIT_DAYS:
        note = LONGEST_NOTE if day == VISIT_DAYS[-1] else "As seen."
        checks = [{"topic": topic, "severity": "minor", "note": note} for topic in TOPICS]
        past = auditor.call("visits/blank_form", factory_id=factory_id)["past"]
        checklist = {"day": day, "summary": note, "checks": checks}
        auditor.call("visits/record", factory_id=factory_id, seen=past, checklist=checklist)
    return factory_id


def invite_contact(auditor, factory_id):
    auditor.call("people/invite", name="Ann", email="ann@example.com", role="contact", factory_id=factory_id)
    code = eventually(lambda: re.findall(r"/reset#([\w-]+)", open("server.log").read())[0])
    Person().call("reset/set_password", code=code, password=PASSWORD)
    return Person("ann@example.com")


def check_schedule(auditor):
    started = time.monotonic()
    schedule = auditor.call("overview/home")["schedule"]
    rows = schedule["rows"]
    print(f"The schedule of {len(rows)} factories took {time.monotonic() - started:.3f} s.")
    assert len(rows) == FACTORIES

    # Twelve minor findings, each counted once, leave 28 weeks. They're overdue, which makes it 26.
    assert {(row["points"], row["due"]) for row in rows} == {(12, "2025-08-30")}
    assert len(schedule["overdue"]) == FACTORIES * len(TOPICS)


def check_largest_form(auditor, factory_id):
    started = time.monotonic()
    form = auditor.call("visits/blank_form", factory_id=factory_id)
    print(f"The form with {len(TOPICS)} of the longest notes took {time.monotonic() - started:.3f} s.")
    assert [note["text"] for note in form["last_notes"]] == [LONGEST_NOTE] * len(TOPICS)


def check_largest_correction(auditor, factory_id):
    opened = auditor.call("reports/correction_form", factory_id=factory_id, number=len(VISIT_DAYS))
    note = "è" * 2000
    saved = opened["saved"]
    corrected = {**saved, "summary": note, "checks": [{**check, "note": note} for check in saved["checks"]]}
    change = {"was": saved, "now": corrected}
    seen = {"past": opened["form"]["past"], "recorded_at": opened["recorded_at"]}
    auditor.call("reports/correct", factory_id=factory_id, seen=seen, change=change)
    report = auditor.call("reports/one", factory_id=factory_id, number=len(VISIT_DAYS))
    assert [seen["note"] for seen in report["observations"]] == [note] * len(TOPICS)


def send_fix(contact, seen, photos):
    arguments = json.dumps({"seen": seen, "text": LONGEST_NOTE, "photos": len(photos)}).encode()
    parts = [(b'name="arguments"', arguments)] + [(b'name="photos"; filename="a.gif"', photo) for photo in photos]
    body = b"".join(b"--edge\r\ncontent-disposition: form-data; %s\r\n\r\n%s\r\n" % part for part in parts)
    contact.request("POST", "/_calls/findings/send_fix", body + b"--edge--", "multipart/form-data; boundary=edge")


def check_largest_fix(contact, factory_id):
    seen = contact.call("findings/one", factory_id=factory_id, raised_at=1, topic="fire")["standing"]
    photo = b"GIF89a".ljust(10_000_000, b".")
    send_fix(contact, seen, [photo] * 4)
    assert contact.request("GET", f"/photos/{factory_id}/1/fire/1/3") == photo

    link = f"/factories/{factory_id}/findings/1/fire"
    mail = eventually(lambda: re.findall(f"(?s)A fix is waiting: .*{link}", open("server.log").read())[0])
    assert "Fire safety at Factory 0" in mail and "é" not in mail
    assert "The finding is minor, and its deadline is 30 May 2016. The fix is late." in mail


def check_most_extensions(auditor, factory_id):
    def finding():
        return auditor.call("findings/one", factory_id=factory_id, raised_at=1, topic="wages")

    page = finding()
    deadline = page["deadline"]["day"]
    for days in range(1, 366):
        until = str(datetime.date.fromisoformat(page["today"]) + datetime.timedelta(days))
        seen = {"standing": page["standing"], "deadline": deadline}
        auditor.call("extensions/extend", seen=seen, until=until, reason=LONGEST_NOTE)
        deadline = until

    started = time.monotonic()
    page = finding()
    print(f"A finding with 365 extensions took {time.monotonic() - started:.3f} s.")
    assert page["deadline"]["day"] == deadline and len(page["events"]) == len(VISIT_DAYS) + 365


def check_largest_withdrawal(admin, contact, factory_id):
    def standing(topic):
        return contact.call("findings/one", factory_id=factory_id, raised_at=1, topic=topic)["standing"]

    def report(number):
        return admin.call("reports/one", factory_id=factory_id, number=number)

    for topic in TOPICS[1:] * RETURNS_PER_FINDING:
        send_fix(contact, standing(topic), [])
        admin.call("findings/decide", seen=standing(topic), verdict="returned", note=LONGEST_NOTE)
    for number in range(len(VISIT_DAYS), 1, -1):
        admin.call("reports/withdraw", seen=report(number))

    started = time.monotonic()
    admin.call("reports/withdraw_answered", seen=report(1), reason=LONGEST_NOTE)
    fixes = 1 + 11 * RETURNS_PER_FINDING
    print(f"Withdrawing a visit with {fixes} fixes took {time.monotonic() - started:.3f} s.")
    page = admin.call("factories/one", id=factory_id)
    assert page["visits"] == [] and admin.call("overview/home")["schedule"]["waiting"] == []
    assert [(entry["fixes_removed"], entry["reason"]) for entry in page["withdrawals"]] == [(fixes, LONGEST_NOTE)]


def main():
    settings = {**os.environ, "ADMIN_EMAIL": "admin@example.com", "ADMIN_PASSWORD": PASSWORD, "SMTP": "log"}
    with open("server.log", "w") as log:
        server = subprocess.Popen([os.environ["PROGRAM"]], env=settings, stdout=log, stderr=log)
    try:
        auditor = eventually(lambda: Person("admin@example.com"))
        factory_ids = [add_factory(auditor, f"Factory {number}") for number in range(FACTORIES)]
        check_schedule(auditor)
        check_largest_form(auditor, factory_ids[0])
        check_largest_correction(auditor, factory_ids[0])
        contact = invite_contact(auditor, factory_ids[0])
        check_largest_fix(contact, factory_ids[0])
        check_most_extensions(auditor, factory_ids[0])
        check_largest_withdrawal(auditor, contact, factory_ids[0])
    finally:
        server.terminate()
        server.wait()


main()
