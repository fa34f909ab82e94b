"""Starts the built server, and calls it, for the scripts in this folder."""
import http.client, json, os, re, subprocess, time, uuid

PORT, PASSWORD = int(os.environ["PORT"]), "a-long-password"


class Client:
    def __init__(self):
        self.connection = http.client.HTTPConnection("127.0.0.1", PORT, timeout=30)
        self.headers = {"content-type": "application/json", "origin": f"http://127.0.0.1:{PORT}"}

    def request(self, method, path, body=None, status=200):
        headers = {**self.headers, "idempotency-key": str(uuid.uuid4())}
        self.connection.request(method, path, body, headers)
        reply = self.connection.getresponse()
        text = reply.read().decode("utf-8-sig")
        assert reply.status == status, (path, reply.status, text)
        if cookie := reply.getheader("set-cookie"):
            self.headers["cookie"] = cookie.split(";")[0]
        return text

    def call(self, export, **arguments):
        return json.loads(self.request("POST", f"/_calls/{export}", json.dumps(arguments)))

    def refusal(self, export, **arguments):
        return self.request("POST", f"/_calls/{export}", json.dumps(arguments), status=400)


def wait_for(find):
    for _ in range(300):
        if found := find():
            return found
        time.sleep(0.1)
    raise TimeoutError()


def is_up():
    try:
        Client().request("GET", "/healthz")
        return True
    except OSError:
        return False


def start(folder):
    settings = {
        **os.environ,
        "DATA": f"{folder}/data",
        "SMTP": "log",
        "ADMIN_EMAIL": "admin@example.com",
        "ADMIN_PASSWORD": PASSWORD,
    }
    with open(f"{folder}/log", "a") as log:
        return subprocess.Popen([os.environ["PROGRAM"]], env=settings, stdout=log, stderr=log)


def signed_in(name):
    client = Client()
    client.call("account/sign_in", email=f"{name}@example.com", password=PASSWORD)
    return client


def invited(folder, role):
    def mailed_codes():
        with open(f"{folder}/log") as log:
            return re.findall(r"/reset#([\w-]+)", log.read())

    earlier = len(mailed_codes())
    signed_in("admin").call("people/invite", name=role, email=f"{role}@example.com", role=role)
    code = wait_for(lambda: mailed_codes()[earlier:])[0]
    Client().call("reset/set_password", code=code, password=PASSWORD)
    return signed_in(role)
