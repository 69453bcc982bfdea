#!/usr/bin/env python3
"""Has a foreman use the built server from Chromium, on a slow line, while large photos load."""
import os, random, struct, sys, time, zlib
from datetime import datetime, timezone
from urllib.error import HTTPError

sys.dont_write_bytecode = True
from busy_season import URL, add_photo, invite, sign_in, wait_for, with_server
from chromium import Tab, browser, find_chromium

SLOW = 1_600_000  # bits a second
PROMPT = 3  # seconds, for any screen or decision


def png(width, size):
    """A picture of exactly that many bytes, which can't be drawn until they've all come."""
    def chunk(kind, data):
        return struct.pack(">I", len(data)) + kind + data + struct.pack(">I", zlib.crc32(kind + data))

    head = b"\x89PNG\r\n\x1a\n" + chunk(b"IHDR", struct.pack(">IIBBBBB", width, 300, 8, 2, 0, 0, 0))
    tail = chunk(b"IDAT", zlib.compress((b"\0" + os.urandom(3) * width) * 300)) + chunk(b"IEND", b"")
    return head + chunk(b"fiLl", os.urandom(size - len(head) - len(tail) - 12)) + tail


class Store:
    def __init__(self, log_path):
        manager = sign_in("admin")
        self.frank, self.dana = (invite(manager, role, log_path) for role in ("foreman", "designer"))
        team = [person["id"] for person in manager.call("people/list")]
        self.id = manager.call("shops/add", setup={"name": "High Street", "team": team})
        self.stranger = invite(manager, "fitter", log_path)

    def ask(self, title, photo_count, photo_size):
        """Returns an overdue question's id, and its photos, which are 400 pixels wide and up."""
        details = {
            "title": title,
            "options": [{"id": 1, "text": "Oak"}, {"id": 2, "text": "Ash"}],
            "fallback": 1,
            "deadline": datetime.fromtimestamp(time.time() + 2, timezone.utc).isoformat(timespec="seconds"),
            "undo_hours": 6,
        }
        id = self.frank.call("questions/ask", new={"shop_id": self.id, "details": details})
        photos = [png(400 + number, photo_size) for number in range(photo_count)]
        for photo in photos:
            add_photo(self.frank, id, photo)
        wait_for(lambda: self.frank.call("questions/one", id=id)["status"] == "overdue")
        return id, photos


def open_question(tab, title):
    tab.click(title)
    tab.wait_for(f"document.querySelector('h1')?.innerText == '{title}'", PROMPT)


def open_desk(tab):
    tab.click("Answer Before We Build")
    tab.wait_for("document.querySelector('.desk-row') != null", PROMPT)


def go_ahead(tab):
    tab.click("Go ahead with the fallback")
    tab.click("Record as built")
    tab.shows("The fallback is recorded as built.", PROMPT)


def shows_thumbnails(tab, count, seconds=30):
    widths = ",".join(str(400 + number) for number in range(count))
    tab.wait_for(f"[...document.querySelectorAll('.thumbnail img')].map(it => it.naturalWidth) == '{widths}'", seconds)


def check_go_ahead(store):
    id, _ = store.ask("Pipe", 6, 4_000_000)
    with browser(URL, store.dana) as desktop, browser(URL, store.frank) as phone:
        dana = Tab(desktop, f"/questions/{id}")
        shows_thumbnails(dana, 6)
        frank = Tab(phone, "/", SLOW)
        open_question(frank, "Pipe")
        time.sleep(5)
        go_ahead(frank)

        dana.click("Ash")
        dana.shows("foreman went ahead while you were deciding")
        assert not dana.evaluate("document.body.innerText.includes('Send answer')")
        frank.set_line(None)
        shows_thumbnails(frank, 6)


def enlarge(tab, position, times_next):
    tab.click(f"Open photo {position + 1}")
    for _ in range(times_next):
        time.sleep(0.1)
        tab.click("Next")
    tab.click("Close")


def check_paging(store):
    with browser(URL, store.frank) as phone:
        frank = Tab(phone, "/", SLOW)
        open_question(frank, "Trim")
        enlarge(frank, 0, times_next=7)
        open_desk(frank)
        open_question(frank, "Safe")
        open_desk(frank)
        open_question(frank, "Trim")
        go_ahead(frank)


def check_wandering(store, titles):
    """Whatever he has looked at, in however many tabs, the next screen or save is prompt."""
    dice = random.Random(1)
    with browser(URL, store.frank) as phone:
        frank = Tab(phone, "/", SLOW)
        for _ in range(8):
            for _ in range(dice.randrange(3)):
                open_question(frank, dice.choice(titles))
                enlarge(frank, dice.randrange(8), times_next=dice.randrange(8))
                if dice.choice([True, False]):
                    open_desk(frank)
                else:
                    frank.evaluate("history.back()")
                    frank.wait_for("document.querySelector('.desk-row') != null", PROMPT)
            open_question(frank, dice.choice(titles))  # This tab is left on a question.
            frank = Tab(phone, "/", SLOW)
        open_question(frank, "Safe")
        go_ahead(frank)


def check_photos_as_sent(store, id, photos):
    with browser(URL, store.dana) as desktop:
        dana = Tab(desktop, f"/questions/{id}")
        shows_thumbnails(dana, len(photos))
        dana.click("Open photo 1")
        for photo in photos:
            assert dana.picture("dialog img") == photo
            dana.click("Next")

    for photo in store.dana.call("photos/list", id=id):
        try:
            store.stranger.get(f"/photos/{id}/{photo['id']}")
            raise AssertionError("A stranger got a photo.")
        except HTTPError as refusal:
            assert refusal.status == 404


def play(log_path):
    store = Store(log_path)
    check_go_ahead(store)
    trim, _ = (store.ask(title, 8, 15_000_000) for title in ("Trim", "Safe"))
    check_paging(store)
    check_wandering(store, ["Trim", "Safe"])
    check_photos_as_sent(store, *trim)


if __name__ == "__main__":
    if find_chromium():
        with_server(play)
    else:
        with open(os.environ["SKIP_FILE"], "w") as reason:
            reason.write("There's no Chromium.")
