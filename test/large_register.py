#!/usr/bin/env python3
"""Fills the built server with ten years of a busy office, and then reviews, takes back, corrects
and reviews again. Its spreadsheet is checked against one that's worked out here a day at a time,
after each round and after a restart."""
import csv, datetime, io, random, tempfile, time
from built_server import invited, is_up, signed_in, start, wait_for

RATES, CALCULATORS, VALUES = 30, 4, 20
START = datetime.date(2015, 1, 1)
DAYS = 3_650  # Every calculator has caught up by then.


def day(offset):
    return START + datetime.timedelta(offset)


def offset_of(text):
    return (datetime.date.fromisoformat(text) - START).days


class Use:
    """One calculator's use of one rate. Each history maps the offset of a value's first day to that
    value, and `marks` maps a day's offset to its status, who set that, and their note."""

    def __init__(self, names, pair, official):
        self.names, self.pair, self.official = names, pair, official
        self.installed, self.marks = {}, {}

    def values(self):
        used = due = None
        for offset in range(-10, DAYS):
            used, due = self.installed.get(offset, used), self.official.get(offset, due)
            yield offset, used, due

    def listed_days(self):
        for offset, used, due in self.values():
            is_wrong = used is not None and due is not None and used != due
            if is_wrong or offset in self.marks:
                values = ("" if value is None else str(value) for value in (used, due))
                mark = self.marks.get(offset, ("to review", "", ""))
                yield (*self.names, offset, *values, "yes" if is_wrong else "no", *mark)


def official_value(offset, value):
    return {"from": str(day(offset)), "value": value}


def installation(offset, value):
    return {"from": str(day(offset)), "in_use": {"using": value}}


def fill(analyst, developer, rng):
    """Each value is installed a little early, on time or late."""
    uses = []
    names = [f"Calculator {n}" for n in range(CALCULATORS)]
    ids = [developer.call("calculators/add", details={"name": name}) for name in names]
    for rate_name in (f"Rate {n}" for n in range(RATES)):
        official = {n * 182: rng.randrange(1, 9) for n in range(VALUES)}
        rate = analyst.call("rates/add", details={"name": rate_name})
        for entry in official.items():
            analyst.call("official/enter", rate=rate, unit="percent", value=official_value(*entry))
        for name, calculator in zip(names, ids):
            use = Use((rate_name, name), {"rate": rate, "calculator": calculator}, official)
            use.installed = {at + rng.randrange(-5, 20): value for at, value in official.items()}
            for entry in use.installed.items():
                terms = installation(*entry)
                developer.call("installed/record", pair=use.pair, unit="percent", installation=terms)
            uses.append(use)
    return uses


def review(analyst, use, rng):
    """Reviews the first days of most open stretches, and takes back a few reviews."""
    for seen in analyst.call("reports/one", pair=use.pair)["stretches"]:
        first, last = offset_of(seen["first"]), offset_of(seen["last"])
        note = f"Case {rng.randrange(10**6)}"
        is_reviewed = use.marks.get(first, ("to review",))[0] == "reviewed"
        if is_reviewed and rng.random() < 0.1:
            analyst.call("reviews/take_back", pair=use.pair, seen=seen, reason=note)
            status = "reopened"
        elif not is_reviewed and rng.random() < 0.7:
            last = rng.choice([last, rng.randint(first, last)])
            span = {"first": str(day(first)), "last": str(day(last))}
            analyst.call("reviews/mark", pair=use.pair, seen=seen, note=note, **span)
            status = "reviewed"
        else:
            continue
        use.marks.update({offset: (status, "analyst", note) for offset in range(first, last + 1)})


def correct(client, role, uses, rng):
    """Moves or changes a value that these uses share. It's never the last, which would leave a
    calculator wrong up to the day that this runs."""
    first, reason = uses[0], f"Erratum {rng.randrange(10**6)}"
    if role == "analyst":
        export, where = "official", {"rate": first.pair["rate"]}
        terms, history = official_value, first.official
    else:
        export, where = "installed", {"pair": first.pair}
        terms, history = installation, first.installed

    before = [list(use.values()) for use in uses]
    at = rng.choice(sorted(history)[1:-1])
    was = (at, history.pop(at))
    now = (at + rng.randrange(1, 9), rng.choice([was[1], rng.randrange(1, 9)]))
    history[now[0]] = now[1]
    change = {"was": terms(*was), "now": terms(*now)}
    client.call(f"{export}/correct", was_from=str(day(at)), change=change, reason=reason, **where)

    for use, values in zip(uses, before):
        for offset, _, _ in set(use.values()) - set(values):
            status, _, note = use.marks.get(offset, ("to review", "", ""))
            if status == "reviewed" or note.startswith("Erratum"):
                use.marks[offset] = ("reopened", role, reason)


def check(client, uses):
    """Returns the days that are listed, if they're the right ones."""
    columns = ("Used", "Official", "Wrong", "Status", "Status set by", "Note")
    days = []
    for row in csv.DictReader(io.StringIO(client.request("GET", "/stretches.csv"))):
        first = offset_of(row["First day"])
        assert offset_of(row["Last day"]) == first + int(row["Days"]) - 1, row
        for offset in range(first, first + int(row["Days"])):
            days.append((row["Rate"], row["Calculator"], offset, *(row[name] for name in columns)))

    expected = [listed for use in uses for listed in use.listed_days()]
    assert sorted(days) == sorted(expected), sorted(set(days) ^ set(expected))[:10]
    return days


def work(analyst, developer, uses, rng):
    for use in uses:
        review(analyst, use, rng)
    for at in range(0, len(uses), CALCULATORS):
        for _ in range(3):
            correct(analyst, "analyst", uses[at : at + CALCULATORS], rng)
    for use in uses:
        correct(developer, "developer", [use], rng)


def wait_out_midnight():
    """Every edit here is made on one day, so none holds days. That ends at 06:00 UTC."""
    seconds_left = (6 * 3_600 - time.time()) % 86_400
    if seconds_left < 60:
        time.sleep(seconds_left + 1)


wait_out_midnight()
with tempfile.TemporaryDirectory() as folder:
    server = start(folder)
    try:
        wait_for(is_up)
        rng = random.Random(1)
        analyst, developer = invited(folder, "analyst"), invited(folder, "developer")
        uses = fill(analyst, developer, rng)
        check(analyst, uses)
        work(analyst, developer, uses, rng)
        check(analyst, uses)

        server.kill()
        server.wait()
        server = start(folder)
        wait_for(is_up)
        analyst, developer = signed_in("analyst"), signed_in("developer")
        check(developer, uses)

        # The changes' numbers have to carry on from where they were.
        work(analyst, developer, uses, rng)
        days = check(developer, uses)
        kinds = {(is_wrong, status) for *_, is_wrong, status, _, _ in days}
        assert len(kinds) == 5, kinds  # A right day is only "to review" if it's held.

        began = time.monotonic()
        reports = developer.call("reports/list", rate=None, calculator=None)
        assert len(reports) == RATES * CALCULATORS
        print(f"{len(days)} listed days, reported in {time.monotonic() - began:.3f} s.")
    finally:
        server.kill()
        server.wait()
