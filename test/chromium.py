"""Drives a real Chromium, for the scripts that need its connections or a slow line."""
import base64, contextlib, fcntl, itertools, json, os, select, shutil, subprocess, tempfile, time


def find_chromium():
    return os.environ.get("CHROME_PATH") or shutil.which("chromium") or shutil.which("google-chrome")


class Browser:
    """It has fetched nothing before, and is signed in as `person`."""

    def __init__(self, url, person, commands, replies):
        self.url, self.commands, self.replies = url, commands, replies
        self.numbers, self.unread = itertools.count(), b""
        cookies = [{"name": it.name, "value": it.value, "url": url} for it in person.cookies]
        self.send("Storage.setCookies", cookies=cookies)

    def send(self, method, session=None, **params):
        number = next(self.numbers)
        message = {"id": number, "method": method, "params": params} | ({"sessionId": session} if session else {})
        os.write(self.commands, json.dumps(message).encode() + b"\0")
        end = time.monotonic() + 15
        while (reply := self.receive(end)).get("id") != number:
            pass  # It's an event.
        assert "error" not in reply, (method, reply["error"])
        return reply["result"]

    def receive(self, end):
        pieces = [self.unread]
        while b"\0" not in pieces[-1]:
            left = end - time.monotonic()
            assert left > 0 and select.select([self.replies], [], [], left)[0], "Chromium is still waiting for a page."
            pieces.append(os.read(self.replies, 1 << 20))
            assert pieces[-1], "Chromium has ended."
        message, _, self.unread = b"".join(pieces).partition(b"\0")
        return json.loads(message)


@contextlib.contextmanager
def browser(url, person):
    (their_commands, commands), (replies, their_replies) = os.pipe(), os.pipe()

    def connect():
        """Chromium reads its commands from descriptor 3, and replies on 4."""
        ends = [fcntl.fcntl(end, fcntl.F_DUPFD, 10) for end in (their_commands, their_replies)]
        os.dup2(ends[0], 3), os.dup2(ends[1], 4)

    with tempfile.TemporaryDirectory(ignore_cleanup_errors=True) as profile:
        flags = ["--headless", "--remote-debugging-pipe", "--no-proxy-server", f"--user-data-dir={profile}"]
        flags += ["--no-sandbox"] if os.environ.get("STET_NO_BROWSER_SANDBOX") else []
        process = subprocess.Popen(
            [find_chromium(), *flags], preexec_fn=connect, pass_fds=(3, 4), stderr=subprocess.DEVNULL
        )
        os.close(their_commands), os.close(their_replies)
        try:
            yield Browser(url, person, commands, replies)
        finally:
            process.terminate()
            process.wait()
            os.close(commands), os.close(replies)


class Tab:
    def __init__(self, browser, path, line=None):
        self.browser = browser
        self.id = browser.send("Target.createTarget", url="about:blank")["targetId"]
        self.session = browser.send("Target.attachToTarget", targetId=self.id, flatten=True)["sessionId"]
        self.send("Page.enable")
        self.send("Network.enable", maxTotalBufferSize=0)
        self.send("Emulation.setDeviceMetricsOverride", width=390, height=844, deviceScaleFactor=1, mobile=True)
        self.set_line(line)
        self.send("Page.navigate", url=browser.url + path)
        self.wait_for("history.state != null && !document.body.ariaBusy")  # The page's script has taken over.

    def send(self, method, **params):
        return self.browser.send(method, self.session, **params)

    def set_line(self, bits_a_second):
        """None lifts the limit."""
        rate = bits_a_second / 8 if bits_a_second else -1
        self.send("Network.emulateNetworkConditions", offline=False, latency=0, downloadThroughput=rate, uploadThroughput=rate)

    def evaluate(self, script):
        return self.send("Runtime.evaluate", expression=script, returnByValue=True)["result"].get("value")

    def wait_for(self, script, seconds=30):
        end = time.monotonic() + seconds
        while not (found := self.evaluate(script)):
            assert time.monotonic() < end, f"After {seconds} s, still not: {script}"
            time.sleep(0.02)
        return found

    def shows(self, words, seconds=30):
        self.wait_for(f"document.body?.innerText.includes({json.dumps(words)})", seconds)

    def click(self, label):
        self.wait_for(f"""(() => {{
            const control = [...document.querySelectorAll('a, button, input')]
                .findLast(it => (it.ariaLabel ?? it.innerText).trim() == {json.dumps(label)});
            control?.click();
            return control != null;
        }})()""")

    def picture(self, selector):
        """Waits for that <img> to be drawn, and returns the bytes that it was drawn from."""
        address = self.wait_for(f"(it => it?.complete && it.naturalWidth && it.currentSrc)(document.querySelector('{selector}'))")
        return base64.b64decode(self.send("Page.getResourceContent", frameId=self.id, url=address)["content"])
