#!/usr/bin/env python3
"""Loads ten of the largest files of cases into the built server, checks them in one step, corrects
some of their days, and reads them back before and after a restart. It prints how long each kind of
request took at most."""
import collections, csv, io, tempfile, time
from built_server import invited, is_up, signed_in, start, wait_for

FILES, LINES = 10, 10_000
CASES = FILES * LINES + 3
slowest = collections.defaultdict(float)


def timed(client, export, **arguments):
    began = time.monotonic()
    answer = client.call(export, **arguments)
    slowest[export] = max(slowest[export], time.monotonic() - began)
    return answer


def file_of(number, line_count=LINES):
    """The first file's folios take as many bytes as any can."""
    padding = "𝔸" * 32 if number == 0 else ""
    lines = (f'"{number:02}-{n:05}{padding}","2025-02-{2 + n % 10:02}"' for n in range(line_count))
    return "\ufeffFolio,Day\r\n" + "\r\n".join(lines)


def add_counter(analyst, developer):
    """Counter has the wrong IVA from 1 to 20 February."""
    rate = analyst.call("rates/add", details={"name": "IVA"})
    pair = {"rate": rate, "calculator": developer.call("calculators/add", details={"name": "Counter"})}
    for official, installed, value in [("01-01", "01-01", 15), ("02-01", "02-21", 16)]:
        terms = {"from": f"2025-{official}", "value": value}
        analyst.call("official/enter", rate=rate, unit="percent", value=terms)
        terms = {"from": f"2025-{installed}", "in_use": {"using": value}}
        developer.call("installed/record", pair=pair, unit="percent", installation=terms)
    return pair


def load(developer, calculator):
    first = "Folio,Day\nA2,2025-02-01\nA3,2025-02-12\nA4,2025-02-20"
    assert developer.call("loads/add", calculator=calculator, file=first) == 3
    too_long = file_of(0, LINES + 1)
    assert "Line 10002" in developer.refusal("loads/add", calculator=calculator, file=too_long)
    for file in map(file_of, range(FILES)):
        effect = timed(developer, "previews/load", calculator=calculator, file=file)
        assert effect["new_cases"] == LINES, effect
        assert timed(developer, "loads/add", calculator=calculator, file=file) == LINES


def page_of(client, pair, number):
    return timed(client, "cases/in_stretch", pair=pair, day="2025-02-01", query={"page": number})


def outcomes(client):
    began = time.monotonic()
    sheet = client.request("GET", "/cases.csv")
    slowest["cases.csv"] = max(slowest["cases.csv"], time.monotonic() - began)
    return collections.Counter(row["Outcome"] for row in csv.DictReader(io.StringIO(sheet)))


def check_all(analyst, pair):
    seen = timed(analyst, "reviews/stretch", pair=pair, day="2025-02-01")["stretch"]
    review = {"pair": pair, "seen": seen, "first": seen["first"], "last": seen["last"], "note": "Done."}
    assert "100,003 cases are unchecked" in analyst.refusal("reviews/mark", **review)

    drawn = page_of(analyst, pair, 1)["drawn"]
    assert timed(analyst, "checks/check_rest", pair=pair, seen=seen, drawn=drawn) == CASES
    after = page_of(analyst, pair, 1)
    assert after["drawn"]["change"] == drawn["change"] + 1 and after["tally"]["checked"] == CASES

    case = timed(analyst, "cases/search", folio="05-00007")[0]["rates"][0]["case"]
    for amount in [0, 1.005]:
        analyst.refusal("checks/check", seen=case, outcome={"refund": amount})
    timed(analyst, "checks/check", seen=case, outcome={"refund": 120.5})
    timed(analyst, "reviews/mark", **review)


def correct_day(analyst, folio, day):
    """Returns what the form said would happen."""
    found = analyst.call("cases/search", folio=folio)[0]
    seen = {"calculator": found["calculator"]["id"], **{k: found[k] for k in ["folio", "day", "placed_by"]}}
    analyst.refusal("corrections/correct_day", seen=seen, day=day, reason=" ")
    effect = timed(analyst, "previews/correction", shown=seen, day=day)
    timed(analyst, "corrections/correct_day", seen=seen, day=day, reason="R" * 1_000)
    return effect


def correct_days(analyst, pair):
    """One case takes its check to another reviewed day. One loses its check, and then reopens a day."""
    assert correct_day(analyst, "03-00001", "2025-02-04") == {"removed": 0, "lapsed": 0, "reopened": 0, "held": 0}
    assert correct_day(analyst, "03-00002", "1970-01-01") == {"removed": 1, "lapsed": 0, "reopened": 0, "held": 0}
    assert correct_day(analyst, "03-00002", "2025-02-04") == {"removed": 0, "lapsed": 0, "reopened": 1, "held": 0}
    assert timed(analyst, "cases/count_to_check") == 1

    seen = analyst.call("reviews/stretch", pair=pair, day="2025-02-04")["stretch"]
    drawn = page_of(analyst, pair, 1)["drawn"]
    assert timed(analyst, "checks/check_rest", pair=pair, seen=seen, drawn=drawn) == 1


def check_lapsed(analyst, pair):
    """One step covers every lapsed check but the refund."""
    seen = analyst.call("reviews/stretch", pair=pair, day="2025-02-09")["stretch"]
    page = timed(analyst, "cases/in_stretch", pair=pair, day="2025-02-09", query={})
    assert (page["remaining"], page["left_out"]) == (page["tally"]["cases"] - 1, 1), page
    assert timed(analyst, "checks/check_rest", pair=pair, seen=seen, drawn=page["drawn"]) == page["remaining"]
    after = timed(analyst, "cases/in_stretch", pair=pair, day="2025-02-09", query={})
    assert (after["tally"]["checked"], after["remaining"], after["left_out"]) == (page["remaining"], 0, 1), after


def hold_a_day(analyst, developer, pair):
    """A check goes to a day that has only just got the same values."""
    installation = {"from": "2025-03-01", "in_use": {"using": 15}}
    timed(developer, "installed/record", pair=pair, unit="percent", installation=installation)
    assert correct_day(analyst, "04-00007", "2025-03-02") == {"removed": 0, "lapsed": 1, "reopened": 0, "held": 1}


with tempfile.TemporaryDirectory() as folder:
    server = start(folder)
    try:
        wait_for(is_up)
        analyst, developer = invited(folder, "analyst"), invited(folder, "developer")
        pair = add_counter(analyst, developer)
        load(developer, pair["calculator"])

        assert timed(developer, "cases/count_to_check") == CASES
        first, last = page_of(developer, pair, 1), page_of(developer, pair, 4_001)
        assert first["tally"]["cases"] == CASES and len(first["rows"]) == 25
        assert [case["folio"] for case in last["rows"]] == ["09-09999", "A3", "A4"]
        assert outcomes(developer) == {"unchecked": CASES}
        check_all(analyst, pair)
        correct_days(analyst, pair)

        server.kill()
        server.wait()
        server = start(folder)
        wait_for(is_up)
        analyst = signed_in("analyst")
        assert timed(analyst, "cases/count_to_check") == 0
        assert outcomes(analyst) == {"no change": CASES - 1, "refund": 1}

        # This lapses every check but A2's.
        value = {"from": "2025-02-02", "value": 17}
        timed(analyst, "official/enter", rate=pair["rate"], unit="percent", value=value)
        newest = timed(analyst, "loads/list", calculator=pair["calculator"])[-1]
        timed(analyst, "loads/withdraw", number=newest["number"], reason="The wrong file.")
        assert outcomes(analyst) == {"no change": 1, "lapsed": CASES - LINES - 1}
        check_lapsed(analyst, pair)
        hold_a_day(analyst, signed_in("developer"), pair)

        print(", ".join(f"{name} {seconds:.3f} s" for name, seconds in slowest.items()))
        for name in ["cases/count_to_check", "cases/in_stretch", "reviews/stretch", "corrections/correct_day"]:
            assert slowest[name] < 2, f"{name} isn't prompt"
    finally:
        server.kill()
        server.wait()
