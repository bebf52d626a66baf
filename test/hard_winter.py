#!/usr/bin/env python3
"""Runs the built server with 1,500 open cases, and the most slots that can be opened at once."""
import datetime
import http.cookiejar
import json
import os
import subprocess
import time
import urllib.error
import urllib.request
import uuid

CASES = 1_500
BOOKED = 500
HELPERS = 600
URL = os.environ["URL"].rstrip("/")
browser = urllib.request.build_opener(
    urllib.request.ProxyHandler({}), urllib.request.HTTPCookieProcessor(http.cookiejar.CookieJar())
)


def call(export, **arguments):
    headers = {"Content-Type": "application/json", "Idempotency-Key": str(uuid.uuid4()), "Origin": URL}
    request = urllib.request.Request(f"{URL}/_calls/{export}", json.dumps(arguments).encode(), headers)
    with browser.open(request, timeout=30) as reply:
        return json.loads(reply.read() or "null")


def timed(export, **arguments):
    began = time.monotonic()
    result = call(export, **arguments)
    print(f"{export} took {(time.monotonic() - began) * 1000:.0f} ms")
    return result


def wait_until_serving():
    for _ in range(300):
        try:
            return browser.open(f"{URL}/healthz", timeout=5).close()
        except OSError:
            time.sleep(0.1)
    raise TimeoutError("the server didn't start")


def fill_the_office():
    today = call("office/today")
    tomorrow, far_off = (str(datetime.date.fromisoformat(today) + datetime.timedelta(n)) for n in (1, 180))
    call("weather/set", extra=35, first_day=tomorrow, last_day=far_off)
    hours = dict(first_day=tomorrow, last_day=tomorrow, includes_weekends=True, opens="06:00:00",
                 closes="22:40:00", minutes=10, desks=20, held_each_day=99)
    assert timed("slots/open", hours=hours)["count"] == 2_000
    for n in range(CASES):
        reading = dict(fuel="oil", left=n * 37 % 275, daily_use=1 + n % 7, read_on=today)
        call("cases/open", household=dict(name=f"Caller {n}", phone=f"555-{n:04}"), reading=reading)


def check_the_lists():
    waiting = timed("board/get")["waiting"]
    assert sorted(row["case"]["number"] for row in waiting) == list(range(1, CASES + 1))
    dates = [row["case"]["outlook"]["runs_out"] for row in waiting]
    assert dates == sorted(dates)
    assert len({row["offer"]["open"]["id"] for row in waiting}) == CASES
    assert timed("board/counts")["waiting"] == CASES
    assert timed("directory/search", query=dict(search="caller"))["total"] == CASES


def book_the_most_urgent():
    """Those whose last useful date is before their slot then have to be phoned, unless they come today."""
    urgent = call("board/get")["waiting"][:BOOKED]
    for row in urgent:
        call("bookings/book", number=row["case"]["number"], seen=None, slot_id=row["offer"]["open"]["id"])

    lists, day = timed("board/get"), urgent[0]["offer"]["open"]["at"]["day"]
    in_book = [line["case"]["number"] for line in timed("diary/page", wanted=day)["lines"] if line.get("case")]
    assert lists["booked"] == len(in_book) == BOOKED
    assert sorted(in_book + [row["case"]["number"] for row in lists["waiting"]]) == list(range(1, CASES + 1))
    late = [row for row in urgent if day > max(row["case"]["outlook"]["last_useful"], lists["today"])]
    assert [row["case"]["number"] for row in lists["to_phone"]] == [row["case"]["number"] for row in late]


def trade_in_a_full_book():
    """The least urgent take the rest of tomorrow, and the only other slots are three weeks away."""
    for row in call("board/get")["waiting"][-HELPERS:]:
        call("bookings/book", number=row["case"]["number"], seen=None, slot_id=row["offer"]["open"]["id"])
    call("slots/remove", ids=[slot["id"] for slot in call("bookings/free_slots")])
    day = str(datetime.date.fromisoformat(call("office/today")) + datetime.timedelta(21))
    call("slots/open", hours=dict(first_day=day, last_day=day, includes_weekends=True, opens="06:00:00",
                                  closes="22:40:00", minutes=10, desks=20))

    waiting = timed("board/get")["waiting"]
    rows = [row for row in waiting if row["offer"].get("trade")]
    assert rows and rows == [row for row in waiting if row["case"]["outlook"]["last_useful"] < day]
    trades = [row["offer"]["trade"] for row in rows]
    slot_ids = {slot["id"] for trade in trades for slot in (trade["helper"]["slot"], trade["fallback"])}
    assert len(slot_ids) == 2 * len(trades)
    assert timed("board/offer_for", number=rows[0]["case"]["number"]) == rows[0]["offer"]

    expected = bookings()
    for row, trade in reversed(list(zip(rows, trades))):
        number, helper, slot = row["case"]["number"], trade["helper"]["case"]["number"], trade["helper"]["slot"]
        send = timed if row is rows[0] else call
        send("trades/confirm", number=number, seen=None, helper_number=helper, helper_seen=slot,
             fallback_id=trade["fallback"]["id"])
        expected.update({number: slot["id"], helper: trade["fallback"]["id"]})
    assert bookings() == expected
    timed("trades/add_call", helper_number=helper, helper_seen=trade["fallback"], outcome="declined")


def bookings():
    cases = (call("cases/get", number=number) for number in range(1, CASES + 1))
    return {case["number"]: case["booking"]["id"] for case in cases if case.get("booking")}


def skip_weekends():
    """The longest delivery, with weekdays off, on and off again. No booking moves."""
    booked, off = bookings(), set_delivery(is_weekdays_only=False)
    on = set_delivery(is_weekdays_only=True)
    assert on.keys() == off.keys() and bookings() == booked
    for number, (runs_out, last_useful) in off.items():
        assert (runs_out - last_useful).days == 30
        days_back = (runs_out - datetime.timedelta(n) for n in range(50))
        assert on[number] == (runs_out, [day for day in days_back if day.weekday() < 5][30])
    assert set_delivery(is_weekdays_only=False) == off


def set_delivery(is_weekdays_only):
    """Returns each case's run-out date and last useful date."""
    saved = call("office/settings")
    timed("office/change_settings",
          change=dict(was=saved, now=dict(saved, delivery_days=30, is_weekdays_only=is_weekdays_only)))
    timed("board/get")
    outlooks = {number: call("cases/get", number=number)["outlook"] for number in range(1, CASES + 1)}
    return {number: tuple(datetime.date.fromisoformat(outlook[date]) for date in ("runs_out", "last_useful"))
            for number, outlook in outlooks.items()}


def call_back_with_the_longest_details():
    """Opening, editing and reopening each compare the household with every open case."""
    household = dict(name="É" * 100, phone="", address="É " * 100, is_vulnerable=False)
    reading = dict(fuel="oil", left=99_999, daily_use=9_999, read_on=call("office/today"))
    number = timed("cases/open", household=household, reading=reading)
    renamed = dict(household, name="Ö" * 100)
    timed("cases/change_household", number=number, change=dict(was=household, now=renamed))
    call("closing/close", number=number, revision=2, outcome="interviewed")
    timed("closing/reopen", number=number, revision=3, reading=reading)
    try:
        call("cases/open", household=dict(renamed, address="é " * 100), reading=reading)
    except urllib.error.HTTPError as refusal:
        assert json.load(refusal)["message"].endswith(f"number {number}.")
    else:
        raise AssertionError("the household got a second case")


def search_for_the_most_phones():
    """Each run of a search's words is read as a phone, and each phone is compared with every case's."""
    having_52 = sum("52" in f"555{n:04}" for n in range(CASES))
    for words, total in [("555-0001,", 1), ("5550001/5550002,", 2), ("+52" + " 5" * 13, having_52)]:
        found = timed("directory/search", query=dict(search=" ".join([words] * (500 // (len(words) + 1)))))
        assert found["total"] == total

    phone = "555-0001, 555-0002, 555-0003, 5550004 x1"
    assert len(timed("cases/open_with_phone", phone=phone)) == 4


def keep_the_largest_tank():
    reading = call("cases/get", number=1)["reading"]
    timed("cases/add_reading", number=1, replaces=reading, reading=reading, tank_size=9_999)
    assert call("cases/get", number=1)["tank_size"] == 9_999


def send_huge_texts():
    """These have no limit in their types, and mustn't keep the server busy."""
    for huge in ("5" * 1_500_000, ",".join(f"standing:{n}" for n in range(100_000))):
        requests = [("directory/search", dict(query={part: huge})) for part in ("filter", "sort", "search")]
        for export, arguments in requests + [("bookings/book", dict(number=1, seen=None, slot_id=huge))]:
            began = time.monotonic()
            try:
                call(export, **arguments)
            except urllib.error.HTTPError as refusal:
                assert refusal.code < 500
            assert time.monotonic() - began < 5, f"{export} was slow"


settings = dict(os.environ, ADMIN_EMAIL="sue@example.com", ADMIN_PASSWORD="a-long-winter-password")
server = subprocess.Popen([os.environ["PROGRAM"]], env=settings, stderr=subprocess.DEVNULL)
try:
    wait_until_serving()
    call("account/sign_in", email=settings["ADMIN_EMAIL"], password=settings["ADMIN_PASSWORD"])
    fill_the_office()
    check_the_lists()
    search_for_the_most_phones()
    keep_the_largest_tank()
    send_huge_texts()
    book_the_most_urgent()
    trade_in_a_full_book()
    skip_weekends()
    call_back_with_the_longest_details()
finally:
    server.terminate()
    server.wait()
