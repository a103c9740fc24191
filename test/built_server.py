# Starts the built server and calls it, for the scripts here and in slow/.
import contextlib, http.client, json, os, re, subprocess, tempfile, time, uuid
from pathlib import Path

PROJECT, PORT = Path(__file__).resolve().parents[1], int(os.environ.get("PORT", 8099))
PROGRAM, PASSWORD = os.environ.get("PROGRAM", PROJECT / "tmp/main"), "a-long-password"
called = set()


class Client:
    def __init__(self):
        self.connection = http.client.HTTPConnection("127.0.0.1", PORT, timeout=60)
        self.cookies = {}

    def call(self, path, **arguments):
        called.add(path)
        headers = {
            "content-type": "application/json",
            "idempotency-key": uuid.uuid4().hex,
            "cookie": "; ".join(self.cookies.values()),
        }
        body = json.dumps(arguments, ensure_ascii=False).encode()
        self.connection.request("POST", f"/_calls/{path}", body, headers)
        reply = self.connection.getresponse()
        text = reply.read()
        assert reply.status < 300, f"{path}: {reply.status} {text[:200]}"
        for cookie in reply.headers.get_all("set-cookie", []):
            self.cookies[cookie.split("=")[0]] = cookie.split(";")[0]
        return json.loads(text or "null")

    def timed(self, path, **arguments):
        began = time.monotonic()
        result = self.call(path, **arguments)
        seconds = time.monotonic() - began
        print(f"{path} took {seconds:.2f} s")
        assert seconds < 10
        return result


def signed_in(email):
    client = Client()
    client.call("account/sign_in", email=email, password=PASSWORD)
    return client


def eventually(attempt):
    for _ in range(600):
        try:
            if result := attempt():
                return result
        except ConnectionError:
            pass
        time.sleep(0.1)
    raise TimeoutError("the server didn't get there in a minute")


# Waits until the log, which has the mail, matches at least that often.
def logged(pattern, count):
    def matches():
        found = re.findall(pattern, Path("server.log").read_text("utf-8", "replace"), re.S)
        return found if len(found) >= count else None

    return eventually(matches)


@contextlib.contextmanager
def running():
    settings = {
        "PORT": str(PORT),
        "DATA": "data",
        "ADMIN_EMAIL": "admin@example.com",
        "ADMIN_PASSWORD": PASSWORD,
        "SMTP": "log",
        "MAIL_FROM": "app@example.com",
        "SITE_URL": "https://app.example",
    }
    with tempfile.TemporaryDirectory(ignore_cleanup_errors=True) as folder:
        os.chdir(folder)
        with open("server.log", "w") as log:
            server = subprocess.Popen([PROGRAM], env={**os.environ, **settings}, stdout=log, stderr=log)
        try:
            yield eventually(lambda: signed_in("admin@example.com"))
        finally:
            server.terminate()
            server.wait()
