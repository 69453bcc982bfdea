"""Starts the built server, and calls it as its page would."""
import json, os, re, subprocess, tempfile, time, uuid
from http.cookiejar import CookieJar
from urllib.error import HTTPError
from urllib.request import HTTPCookieProcessor, ProxyHandler, Request, build_opener

URL = os.environ["URL"]
PASSWORD = "a-long-test-password"


class Person:
    def __init__(self):
        self.cookies = CookieJar()
        self.browser = build_opener(ProxyHandler({}), HTTPCookieProcessor(self.cookies))

    def post(self, export, body, content_type):
        headers = {"content-type": content_type, "idempotency-key": str(uuid.uuid4()), "origin": URL}
        try:
            reply = self.browser.open(Request(f"{URL}/_calls/{export}", body, headers), timeout=60)
        except HTTPError as refusal:
            reply = refusal
        return reply.status, json.loads(reply.read() or "null")

    def attempt(self, export, **arguments):
        return self.post(export, json.dumps(arguments, ensure_ascii=False).encode(), "application/json")

    def call(self, export, **arguments):
        status, result = self.attempt(export, **arguments)
        assert status == 200, (export, status, result)
        return result

    def get(self, path):
        return self.browser.open(URL + path, timeout=60).read()


def wait_for(find):
    for _ in range(600):
        try:
            if found := find():
                return found
        except OSError:
            pass  # The server isn't listening yet.
        time.sleep(0.1)
    raise TimeoutError


def sign_in(name):
    person = Person()
    person.call("account/sign_in", email=f"{name}@example.com", password=PASSWORD)
    return person


def invite(manager, role, log_path):
    """With SMTP=log, the server prints each invitation in its log."""
    def codes():
        with open(log_path, encoding="utf-8") as log:
            return re.findall(r"/reset#([\w.-]+)", log.read())

    earlier = len(codes())
    manager.call("people/invite", name=role, email=f"{role}@example.com", role=role)
    code = wait_for(lambda: codes()[earlier:])[0]
    Person().call("reset/set_password", code=code, password=PASSWORD)
    return sign_in(role)


def add_photo(person, id, photo):
    arguments = json.dumps({"id": id, "photo": 1})  # An upload is given as its number of files.
    body = (
        f'--cut\r\nContent-Disposition: form-data; name="arguments"\r\n\r\n{arguments}\r\n'
        '--cut\r\nContent-Disposition: form-data; name="photo"; filename="a.gif"\r\n\r\n'
    ).encode() + photo + b"\r\n--cut--\r\n"
    status, result = person.post("photos/add", body, "multipart/form-data; boundary=cut")
    assert status == 200, result


def with_server(scene):
    with tempfile.TemporaryDirectory() as folder, open(f"{folder}/log", "w") as log:
        settings = {
            "DATA": f"{folder}/data",
            "SMTP": "log",
            "ADMIN_EMAIL": "admin@example.com",
            "ADMIN_PASSWORD": PASSWORD,
        }
        server = subprocess.Popen([os.environ["PROGRAM"]], env=os.environ | settings, stdout=log, stderr=log)
        try:
            wait_for(lambda: Person().get("/"))
            scene(log.name)
        finally:
            server.kill()
            server.wait()
