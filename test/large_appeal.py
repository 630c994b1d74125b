#!/usr/bin/env python3
"""Runs a large appeal through the built server.

A plan's cost grows with the square of one good's gifts, so this agrees 500 for one good, each of the
largest quantity and with the latest date. It checks the total, and that the board is still quick.
It then agrees 60 of another good, each of which pushes back all the rest, and reads the plans.
Last, a donor changes one more offer of the first good as often as they may, and approves with that.
"""
import json, os, re, subprocess, time, urllib.request

GIFTS, OFFERS_A_DAY, CHANGES, MONTHS, MILLION = 500, 100, 20, 60, 1_000_000


def client():
    opener = urllib.request.build_opener(
        urllib.request.ProxyHandler({}), urllib.request.HTTPCookieProcessor()
    )

    def call(export, **arguments):
        if export.endswith(".csv"):
            return opener.open(f"{os.environ['URL']}/{export}", timeout=30).read().decode()
        headers = {"content-type": "application/json", "origin": os.environ["URL"]}
        address = f"{os.environ['URL']}/_calls/{export}"
        request = urllib.request.Request(address, json.dumps(arguments).encode(), headers)
        return json.load(opener.open(request, timeout=30))

    return call


def logged(pattern):
    for _ in range(300):
        with open("server.log") as log:
            if found := re.search(pattern, log.read()):
                return found
        time.sleep(0.1)
    raise SystemExit(f"The server never logged {pattern}")


def joined(name):
    donor, details = client(), {"name": name, "email": f"{name}@example.com", "password": "a-password"}
    donor("account/join", **details)
    code = logged(rf"(?s){name}@example\.com.*?mail: +(\w{{4}}-\w{{4}}-\w{{4}})")[1]
    donor("account/join", **details, code=code)
    return donor


def run_appeal():
    staff = client()
    staff("account/sign_in", email="admin@example.com", password="a-password")
    donors = [joined(f"donor{number}") for number in range(GIFTS // OFFERS_A_DAY)]

    prices = {"unit_price": 100_000, "storage_cost": 0}
    rice = {"name": "Rice", "unit": "bags", "prices": prices, "monthly_use": MILLION}
    good_id = staff("goods/add", entered=rice)
    use_by = staff("board/wanted", id=good_id)["outlook"][MONTHS - 1]["month"]
    item = rice_item = {"good_id": good_id, "name": "Rice", "unit": "bags"}
    for donor in donors * OFFERS_A_DAY:
        terms = {"quantity": MILLION, "use_by": use_by, "collection_cost": 1}
        offer_id = donor("giving/make_offer", seen=item, terms=terms)
        staff("deciding/accept", seen=staff("offers/one", id=offer_id)["standing"])

    started = time.monotonic()
    board = client()("board/overview")
    seconds = time.monotonic() - started
    print(f"The board took {seconds:.3f} s with {GIFTS} gifts.")
    assert board["saving"] == MONTHS * MILLION * 100_000 - GIFTS, board["saving"]
    assert seconds < 2, seconds

    dearest = {"unit_price": 100_000, "storage_cost": 100_000}
    good_id = staff("goods/add", entered=rice | {"name": "Beans", "prices": dearest})
    item, donor = {"good_id": good_id, "name": "Beans", "unit": "bags"}, joined("grocer")
    for sooner_by in range(MONTHS):
        terms = {"quantity": MILLION, "use_by": use_by - sooner_by}
        offer_id = donor("giving/make_offer", seen=item, terms=terms)
        staff("deciding/accept", seen=staff("offers/one", id=offer_id)["standing"])

    savings = [line["saving"] for line in staff("savings/report")[GIFTS:]]
    assert savings == [MILLION * 100_000 * (1 - pushed) for pushed in range(MONTHS)], savings

    started = time.monotonic()
    plans, sheet = staff("storeroom/plans"), staff("storeroom.csv")
    seconds = time.monotonic() - started
    print(f"The plans and their download took {seconds:.3f} s.")
    assert [len(plan["months"]) for plan in plans] == [MONTHS + 1] * 2
    assert all(it["uses"][0]["source"]["use_by"] == it["month"] for it in plans[1]["months"][1:])
    counts = [sheet.count(f",{action},") for action in ("use", "buy", "throw out")]
    assert counts == [2 * MONTHS, 2, GIFTS - MONTHS], counts
    assert seconds < 2, seconds

    approve_with_last_change(staff, donor, rice_item, use_by)


def approve_with_last_change(staff, donor, item, use_by):
    terms = {"quantity": MILLION, "use_by": use_by, "collection_cost": 100_000, "note": "🚚" * 500}
    offer_id = donor("giving/make_offer", seen=item, terms=terms)
    for cost in range(1, CHANGES):
        change = {"was": terms, "now": terms | {"collection_cost": cost}}
        terms = donor("giving/revise", id=offer_id, item=item, change=change)

    fewer = MILLION - 1
    staff("deciding/ask_for_less", seen=staff("offers/one", id=offer_id)["standing"], quantity=fewer)
    started = time.monotonic()
    seen = donor("offers/one", id=offer_id)["standing"]
    change = {"was": terms, "now": terms | {"quantity": fewer, "collection_cost": 2}}
    donor("giving/revise_and_approve", seen=seen, item=item, change=change)
    seconds = time.monotonic() - started
    print(f"Opening the form and approving took {seconds:.3f} s.")
    gift = staff("offers/one", id=offer_id)["summary"]
    assert (gift["stage"], gift["offered"], gift["saving"]) == ("agreed", fewer, -2), gift
    assert seconds < 2, seconds


settings = {"SMTP": "log", "ADMIN_EMAIL": "admin@example.com", "ADMIN_PASSWORD": "a-password"}
with open("server.log", "w") as log:
    server = subprocess.Popen([os.environ["PROGRAM"]], env=os.environ | settings, stdout=log, stderr=log)
try:
    logged("listening on")
    run_appeal()
finally:
    server.terminate()
    server.wait()
