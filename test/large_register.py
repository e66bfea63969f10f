#!/usr/bin/env python3
"""Gives the built server a busy agent's register: 300 lots, one with 300 owners, one with 300 transfers,
and a job of six filings that 300 owners are asked about."""
import http.cookiejar, json, os, socket, subprocess, tempfile, time, urllib.request

with socket.socket() as probe:
    probe.bind(("127.0.0.1", 0))
    port = probe.getsockname()[1]
site = f"http://127.0.0.1:{port}"
browser = urllib.request.build_opener(
    urllib.request.ProxyHandler({}), urllib.request.HTTPCookieProcessor(http.cookiejar.CookieJar())
)


def call(export, **arguments):
    headers = {"content-type": "application/json", "origin": site}
    request = urllib.request.Request(f"{site}/_calls/{export}", json.dumps(arguments).encode(), headers)
    try:
        return json.loads(browser.open(request, timeout=30).read() or "null")
    except urllib.error.HTTPError as refusal:
        raise SystemExit(f"{export}: {refusal.code} {refusal.read()}")


def wait_until_serving():
    for _ in range(300):
        try:
            return browser.open(f"{site}/healthz", timeout=5)
        except OSError:
            time.sleep(0.1)
    raise SystemExit("The server didn't start.")


def add_lot(number, owner_count):
    owners = [
        {"row": i, "name": f"Heir {i}", "email": f"heir{i}@example.com", "share": f"1/{owner_count}"}
        for i in range(owner_count)
    ]
    place = {"address": f"{number} Long Road", "parcel": str(number)}
    lot_id = call("lots/add", new_lot={"property": place, "owners": owners})
    call("jobs/add", lot_id=lot_id, plan={"title": "Roof", "filings": [{"kind": "zoning", "planned_for": "9999-01-01"}]})
    return lot_id


def fill_and_read_back():
    call("account/sign_in", email="admin@example.com", password="a-password")
    for number in range(300):
        add_lot(number, 4)
    lot_id = add_lot(300, 300)
    seller_id = call("lots/one", id=lot_id)["owners"][0]["id"]
    call("transfers/record", lot_id=lot_id, seen_count=0, deed={
        "kind": "sale", "seller_id": seller_id, "buyer_name": "Di", "buyer_email": "di@example.com",
        "share": "1/301", "dated": "2000-01-01",
    })
    shares = [owner["share"] for owner in call("lots/one", id=lot_id)["owners"]]
    assert shares == ["1/300"] * 299 + ["1/301", "1/90300"], shares
    call("transfers/undo", lot_id=lot_id, seen_count=1)
    assert [owner["share"] for owner in call("lots/one", id=lot_id)["owners"]] == ["1/300"] * 300
    for email in ["heir0@example.com", "di@example.com", "nobody@example.com", "é" * 5000]:
        assert call("reset/send_link", email=email) is None
    assert len(call("overview/mine")["jobs"]) == len(call("lots/list")) == 301


def pass_a_lot_to_and_fro():
    """The admin grants a letter each time she owns the lot, and is a former owner until the last is undone."""
    lot_id = add_lot(301, 1)
    for count in range(300):
        name = "heir0" if count % 2 else "admin"
        if count % 2:
            wording = call("properties/one", id=lot_id)["stake"]["wording"]
            call("letters/grant", lot_id=lot_id, seen=wording, terms={"kinds": ["zoning"], "until": "9999-01-01"})
        call("transfers/record", lot_id=lot_id, seen_count=count, deed={
            "kind": "gift", "seller_id": call("lots/one", id=lot_id)["owners"][0]["id"], "buyer_name": name,
            "buyer_email": f"{name}@example.com", "share": "1", "dated": "2000-01-01",
        })
    [own] = call("properties/list")
    assert own.get("stake") is None and len(own["transfers"]) == 300
    assert [letter["status"] for letter in own["letters"]] == ["sold"] * 150
    assert {letter["granted_at"]["zone"] for letter in own["letters"]} == {"JST (Asia/Tokyo)"}

    call("transfers/undo", lot_id=lot_id, seen_count=300)
    [own] = call("properties/list")
    assert own["stake"]["share"] == "1"
    assert [transfer["number"] for transfer in own["transfers"] if transfer["is_undone"]] == [300]
    assert [letter["status"] for letter in own["letters"]] == ["sold"] * 150


def work_a_whole_job():
    """The admin owns half, declines everything at full length, and then sets that aside."""
    kinds = ["alteration", "new_building", "demolition", "electrical", "plumbing", "zoning"]
    owners = [{"row": i, "name": f"Heir {i}", "email": f"heir{i}@example.com", "share": "1/598"} for i in range(299)]
    owners.append({"row": 299, "name": "admin", "email": "admin@example.com", "share": "1/2"})
    lot_id = call("lots/add", new_lot={"property": {"address": "Long Court", "parcel": "302"}, "owners": owners})
    plan = {"title": "é" * 200, "filings": [{"kind": kind, "planned_for": "9999-12-31"} for kind in kinds]}
    job_id = call("jobs/add", lot_id=lot_id, plan=plan)
    assert call("requests/ask_all", lot_id=lot_id, id=job_id) == 300

    def read_job():
        [row] = call("lots/one", id=lot_id)["jobs"]
        return row["readiness"], row["behind"]

    call("declines/add", lot_id=lot_id, job_id=job_id, declined=kinds, reason="é" * 300)
    assert read_job() == ("out_of_reach", "0")
    call("declines/take_back", lot_id=lot_id, job_id=job_id, kind="zoning")
    stake = call("properties/one", id=lot_id)["stake"]
    assert len(stake["declines"]) == 5 and [len(card["filings"]) for card in stake["requests"]] == [1]
    call("letters/grant", lot_id=lot_id, seen=stake["wording"], terms={"kinds": kinds, "until": "9999-12-31"})
    assert read_job() == ("short", "1/2")
    call("jobs/drop", lot_id=lot_id, id=job_id, seen=plan)


with tempfile.TemporaryDirectory() as folder:
    settings = {
        "PORT": str(port), "DATA": f"{folder}/data", "SMTP": "log", "TIME_ZONE": "Asia/Tokyo",
        "ADMIN_EMAIL": "admin@example.com", "ADMIN_PASSWORD": "a-password",
    }
    server = subprocess.Popen([os.environ["PROGRAM"]], env=os.environ | settings, stdout=subprocess.DEVNULL, stderr=subprocess.DEVNULL)
    try:
        wait_until_serving()
        fill_and_read_back()
        pass_a_lot_to_and_fro()
        work_a_whole_job()
    finally:
        server.kill()
        server.wait()
