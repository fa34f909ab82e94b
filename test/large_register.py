#!/usr/bin/env python3
"""Fills the built server with ten years of a busy office, and checks its list of wrong days
against one that's worked out here a day at a time, before and after a restart."""
import csv, datetime, http.client, io, json, os, random, re, subprocess, tempfile, time, uuid

RATES, CALCULATORS, VALUES = 30, 4, 20
START = datetime.date(2015, 1, 1)
DAYS = 3_650  # Every calculator has caught up by then.
PORT, PASSWORD = int(os.environ["PORT"]), "a-long-password"


class Client:
    def __init__(self):
        self.connection = http.client.HTTPConnection("127.0.0.1", PORT, timeout=30)
        self.headers = {"content-type": "application/json", "origin": f"http://127.0.0.1:{PORT}"}

    def request(self, method, path, body=None):
        headers = {**self.headers, "idempotency-key": str(uuid.uuid4())}
        self.connection.request(method, path, body, headers)
        reply = self.connection.getresponse()
        text = reply.read().decode("utf-8-sig")
        assert reply.status == 200, (path, reply.status, text)
        if cookie := reply.getheader("set-cookie"):
            self.headers["cookie"] = cookie.split(";")[0]
        return text

    def call(self, export, **arguments):
        return json.loads(self.request("POST", f"/_calls/{export}", json.dumps(arguments)))


def wait_for(find):
    for _ in range(300):
        if found := find():
            return found
        time.sleep(0.1)
    raise TimeoutError()


def is_up():
    try:
        Client().request("GET", "/healthz")
        return True
    except OSError:
        return False


def start(folder):
    settings = {
        **os.environ,
        "DATA": f"{folder}/data",
        "SMTP": "log",
        "ADMIN_EMAIL": "admin@example.com",
        "ADMIN_PASSWORD": PASSWORD,
    }
    with open(f"{folder}/log", "a") as log:
        return subprocess.Popen([os.environ["PROGRAM"]], env=settings, stdout=log, stderr=log)


def signed_in(name):
    client = Client()
    client.call("account/sign_in", email=f"{name}@example.com", password=PASSWORD)
    return client


def invited(folder, role):
    def mailed_codes():
        with open(f"{folder}/log") as log:
            return re.findall(r"/reset#([\w-]+)", log.read())

    earlier = len(mailed_codes())
    signed_in("admin").call("people/invite", name=role, email=f"{role}@example.com", role=role)
    code = wait_for(lambda: mailed_codes()[earlier:])[0]
    Client().call("reset/set_password", code=code, password=PASSWORD)
    return signed_in(role)


def day(offset):
    return START + datetime.timedelta(offset)


def wrong_days(official, installed):
    """Each history maps the offset of a value's first day to that value."""
    due = used = None
    for offset in range(-10, DAYS):
        due, used = official.get(offset, due), installed.get(offset, used)
        if due is not None and used is not None and due != used:
            yield day(offset)


def add_rate(analyst, name, official):
    rate = analyst.call("rates/add", details={"name": name})
    for offset, value in official.items():
        analyst.call("official/enter", rate=rate, value={"from": str(day(offset)), "value": value})
    return rate


def install(developer, pair, installed):
    for offset, value in installed.items():
        installation = {"from": str(day(offset)), "in_use": {"using": value}}
        developer.call("installed/record", pair=pair, installation=installation)


def fill(analyst, developer):
    """Returns the wrong days. Each value is installed a little early, on time or late."""
    rng, wrong = random.Random(1), []
    names = [f"Calculator {n}" for n in range(CALCULATORS)]
    ids = [developer.call("calculators/add", details={"name": name}) for name in names]
    for rate_name in (f"Rate {n}" for n in range(RATES)):
        official = {n * 182: rng.randrange(1, 9) for n in range(VALUES)}
        rate = add_rate(analyst, rate_name, official)
        for name, calculator in zip(names, ids):
            installed = {at + rng.randrange(-5, 20): value for at, value in official.items()}
            install(developer, {"rate": rate, "calculator": calculator}, installed)
            wrong += [(rate_name, name, date) for date in wrong_days(official, installed)]
    return sorted(wrong)


def listed_days(client):
    days = []
    for row in csv.DictReader(io.StringIO(client.request("GET", "/stretches.csv"))):
        first = datetime.date.fromisoformat(row["First day"])
        for n in range(int(row["Days"])):
            days.append((row["Rate"], row["Calculator"], first + datetime.timedelta(n)))
    return sorted(days)


with tempfile.TemporaryDirectory() as folder:
    server = start(folder)
    try:
        wait_for(is_up)
        analyst = invited(folder, "analyst")
        wrong = fill(analyst, invited(folder, "developer"))
        assert listed_days(signed_in("analyst")) == wrong

        server.kill()
        server.wait()
        server = start(folder)
        wait_for(is_up)
        reader = signed_in("developer")
        assert listed_days(reader) == wrong

        began = time.monotonic()
        reports = reader.call("reports/list", rate=None, calculator=None)
        assert len(reports) == RATES * CALCULATORS
        print(f"{len(wrong)} wrong days, reported in {time.monotonic() - began:.3f} s.")
    finally:
        server.kill()
        server.wait()
