"""A store whose questions have large photos, for the scripts that load them on a slow line."""
import os, struct, time, zlib
from datetime import datetime, timezone

from built_server import add_photo, invite, sign_in, wait_for

SLOW = 1_600_000  # bits a second
PROMPT = 3  # seconds, for any screen or decision


def png(width, size):
    """A picture of exactly that many bytes, which can't be drawn until they've all come."""
    def chunk(kind, data):
        return struct.pack(">I", len(data)) + kind + data + struct.pack(">I", zlib.crc32(kind + data))

    head = b"\x89PNG\r\n\x1a\n" + chunk(b"IHDR", struct.pack(">IIBBBBB", width, 300, 8, 2, 0, 0, 0))
    tail = chunk(b"IDAT", zlib.compress((b"\0" + os.urandom(3) * width) * 300)) + chunk(b"IEND", b"")
    return head + chunk(b"fiLl", os.urandom(size - len(head) - len(tail) - 12)) + tail


class Store:
    def __init__(self, log_path):
        manager = sign_in("admin")
        self.frank, self.dana = (invite(manager, role, log_path) for role in ("foreman", "designer"))
        team = [person["id"] for person in manager.call("people/list")]
        self.id = manager.call("shops/add", setup={"name": "High Street", "team": team})
        self.stranger = invite(manager, "fitter", log_path)

    def ask(self, title, photo_count, photo_size):
        """Returns an overdue question's id, and its photos, which are 400 pixels wide and up."""
        details = {
            "title": title,
            "options": [{"id": 1, "text": "Oak"}, {"id": 2, "text": "Ash"}],
            "fallback": 1,
            "deadline": datetime.fromtimestamp(time.time() + 2, timezone.utc).isoformat(timespec="seconds"),
            "undo_hours": 6,
        }
        id = self.frank.call("questions/ask", new={"shop_id": self.id, "details": details})
        photos = [png(400 + number, photo_size) for number in range(photo_count)]
        for photo in photos:
            add_photo(self.frank, id, photo)
        wait_for(lambda: self.frank.call("questions/one", id=id)["status"] == "overdue")
        return id, photos


def open_question(tab, title):
    tab.click(title)
    tab.wait_for(f"document.querySelector('h1')?.innerText == '{title}'", PROMPT)


def open_desk(tab):
    tab.click("Answer Before We Build")
    tab.wait_for("document.querySelector('.desk-row') != null", PROMPT)


def shows_thumbnails(tab, count, seconds=30):
    widths = ",".join(str(400 + number) for number in range(count))
    tab.wait_for(f"[...document.querySelectorAll('.thumbnail img')].map(it => it.naturalWidth) == '{widths}'", seconds)
