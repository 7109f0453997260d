#!/usr/bin/env python3
# Gives the built server the largest imports and corrections. Each call has 10 seconds.
# The steps at the end share one server, so each builds on the list that the last one left.
import base64
import http.client
import json
import os
import socket
import subprocess
import tempfile
import time
import uuid

PORT = int(os.environ["PORT"])
MAX_BYTES = 2 * 1024 * 1024
USUAL_CHECKS = ["Written exam", "Fitness test", "Interview"]
MORE_CHECKS = [f"Check {i}" for i in range(17)]
ALL_HEADINGS = ["Name", "Phone", "Email"] + USUAL_CHECKS + MORE_CHECKS + ["Notes"]
cookie = ""


def start(data):
    chief = {"ADMIN_EMAIL": "chief@example.com", "ADMIN_PASSWORD": "a-password"}
    server = subprocess.Popen([os.environ["PROGRAM"]], env={**os.environ, **chief, "DATA": data})
    while server.poll() is None:
        try:
            socket.create_connection(("127.0.0.1", PORT)).close()
            return server
        except ConnectionRefusedError:
            time.sleep(0.05)
    raise AssertionError("the server didn't start")


def call(export, status=200, **arguments):
    global cookie
    headers = {"Content-Type": "application/json", "Cookie": cookie, "Idempotency-Key": str(uuid.uuid4())}
    body = json.dumps(arguments, ensure_ascii=False, separators=(",", ":")).encode()
    connection = http.client.HTTPConnection("127.0.0.1", PORT, timeout=60)
    began = time.monotonic()
    connection.request("POST", f"/_calls/{export}", body, headers)
    response = connection.getresponse()
    reply = response.read()
    seconds = time.monotonic() - began
    connection.close()
    print(f"{export}: sent {len(body):,} bytes, and got {len(reply):,} in {seconds:.2f} s")
    assert response.status == status, (response.status, reply[:500])
    assert seconds < 10
    cookie = response.getheader("Set-Cookie", cookie).split(";")[0]
    return json.loads(reply)


def from_excel(rows):
    return ("\ufeff" + "".join(",".join(row) + "\r\n" for row in rows)).encode()


def preview(file, status=200):
    return call("imports/preview", status, file=base64.b64encode(file).decode())


def import_once(file):
    changes = [addition["change"] for addition in preview(file)["findings"]["additions"]]
    summary = call("imports/confirm", file=base64.b64encode(file).decode(), seen=changes)
    assert preview(file)["findings"]["additions"] == []
    return summary


def correct(check_name, recorded_on, passed_on):
    [check_id] = [check["id"] for check in call("checks/list") if check["name"] == check_name]
    correction = {"check_id": check_id, "recorded_on": recorded_on, "passed_on": passed_on}
    ids = [person["id"] for person in call("corrections/preview", correction=correction)["people"]]
    call("corrections/save", correction=correction, seen=ids)
    assert call("corrections/preview", correction=correction)["people"] == []
    return len(ids)


def expect_left_out(file, count):
    found = preview(file)["findings"]
    assert (found["problems"], found["additions"], len(found["left_out"])) == ([], [], count)


def plain_file():
    rows = [[f"Person {i}", "2020-06-15", "2/10/2020", "10/1/20"] for i in range(2000)]
    return from_excel([["Name"] + USUAL_CHECKS] + rows)


# Every limit at once: 20 checks, and the longest details, in characters that JSON has to escape.
def fullest_file():
    rows = [[f"P{i}".ljust(100, "\1"), "\1" * 40, "@b.org".rjust(254, "a")] + ["1/1/20"] * 20 + [""] for i in range(2000)]
    rows[0][-1] = "x" * (MAX_BYTES - len(from_excel([ALL_HEADINGS] + rows)))
    return from_excel([ALL_HEADINGS] + rows)


def set_up_academy():
    call("account/sign_in", email="chief@example.com", password="a-password")
    call("academy/plan_first", academy={"name": "Class", "starts": "2999-05-03", "seats": 3, "time_zone": "UTC"})
    call("checks/add_usual")


def import_the_most_people():
    summary = import_once(plain_file())
    assert summary == "Imported 2,000 new candidates, 6,000 new passes and 0 filled-in details", summary


def correct_one_files_test_day():
    assert correct("Fitness test", "2020-02-10", "2020-01-01") == 2000
    expect_left_out(plain_file(), 2000)


def import_at_every_limit():
    for name in MORE_CHECKS:
        call("checks/add", terms={"name": name, "length": 12, "unit": "months", "is_required": True})
    file = fullest_file()
    assert import_once(file) == "Imported 2,000 new candidates, 40,000 new passes and 0 filled-in details"
    assert preview(file + b" ", status=400)["message"].startswith("That file is over 2 MB.")
    assert len(call("academy/roster")["entries"]) == 4000


def correct_both_files_test_day():
    assert correct("Fitness test", "2020-01-01", "2020-01-02") == 4000
    expect_left_out(fullest_file(), 2000)


def read_the_long_history():
    call("history/page", query={"search": "", "filter": "", "sort": "", "page": 1, "page_size": 25})


def preview_a_problem_in_every_cell():
    wrong = [["Twin", "5" * 41, "nope"] + ["Fail"] * 20] * 2000
    assert len(preview(from_excel([ALL_HEADINGS] + wrong))["findings"]["problems"]) == 2000 * 23


# These are nearly all rows, all cells or all one cell.
def preview_lopsided_files():
    top = from_excel([ALL_HEADINGS])
    for filler in [b"\n", b"," * 16383 + b"\n", b"," * 23 + b"x\n"]:
        assert preview(top + filler * ((MAX_BYTES - len(top)) // len(filler)))["findings"]["additions"] == []
    assert len(preview(b"Name" + b",x" * 16383)["ignored_columns"]) == 16383
    assert "can't be read" in preview(b"Name".ljust(MAX_BYTES, b","), status=400)["message"]
    assert len(preview(b"Name\ne" + "\u0301\u0323".encode() * 520_000)["findings"]["problems"]) == 1


with tempfile.TemporaryDirectory() as folder:
    server = start(f"{folder}/data")
    try:
        set_up_academy()
        import_the_most_people()
        correct_one_files_test_day()
        import_at_every_limit()
        correct_both_files_test_day()
        read_the_long_history()
        preview_a_problem_in_every_cell()
        preview_lopsided_files()
    finally:
        server.kill()
        server.wait()
