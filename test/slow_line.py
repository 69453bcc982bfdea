#!/usr/bin/env python3
"""Has a foreman use the built server from Chromium, on a slow line, while large photos load."""
import os, random, sys, time
from urllib.error import HTTPError

sys.dont_write_bytecode = True
from built_server import URL, with_server
from chromium import Tab, browser, find_chromium
from photo_scene import PROMPT, SLOW, Store, open_desk, open_question, shows_thumbnails


def go_ahead(tab):
    tab.click("Go ahead with the fallback")
    tab.click("Record as built")
    tab.shows("The fallback is recorded as built.", PROMPT)


def check_go_ahead(store):
    id, _ = store.ask("Pipe", 6, 4_000_000)
    with browser(URL, store.dana) as desktop, browser(URL, store.frank) as phone:
        dana = Tab(desktop, f"/questions/{id}")
        shows_thumbnails(dana, 6)
        frank = Tab(phone, "/", SLOW)
        open_question(frank, "Pipe")
        time.sleep(5)
        go_ahead(frank)

        dana.click("Ash")
        dana.shows("foreman went ahead while you were deciding")
        assert not dana.evaluate("document.body.innerText.includes('Send answer')")
        frank.set_line(None)
        shows_thumbnails(frank, 6)


def enlarge(tab, position, times_next):
    tab.click(f"Open photo {position + 1}")
    for _ in range(times_next):
        time.sleep(0.1)
        tab.click("Next")
    tab.click("Close")


def check_paging(store):
    with browser(URL, store.frank) as phone:
        frank = Tab(phone, "/", SLOW)
        open_question(frank, "Trim")
        enlarge(frank, 0, times_next=7)
        open_desk(frank)
        open_question(frank, "Safe")
        open_desk(frank)
        open_question(frank, "Trim")
        go_ahead(frank)


def check_wandering(store, titles):
    """Whatever he has looked at, in however many tabs, the next screen or save is prompt."""
    dice = random.Random(1)
    with browser(URL, store.frank) as phone:
        frank = Tab(phone, "/", SLOW)
        for _ in range(8):
            for _ in range(dice.randrange(3)):
                open_question(frank, dice.choice(titles))
                enlarge(frank, dice.randrange(8), times_next=dice.randrange(8))
                if dice.choice([True, False]):
                    open_desk(frank)
                else:
                    frank.evaluate("history.back()")
                    frank.wait_for("document.querySelector('.desk-row') != null", PROMPT)
            open_question(frank, dice.choice(titles))  # This tab is left on a question.
            frank = Tab(phone, "/", SLOW)
        open_question(frank, "Safe")
        go_ahead(frank)


def check_photos_as_sent(store, id, photos):
    with browser(URL, store.dana) as desktop:
        dana = Tab(desktop, f"/questions/{id}")
        shows_thumbnails(dana, len(photos))
        dana.click("Open photo 1")
        for photo in photos:
            assert dana.picture("dialog img") == photo
            dana.click("Next")

    for photo in store.dana.call("photos/list", id=id):
        try:
            store.stranger.get(f"/photos/{id}/{photo['id']}")
            raise AssertionError("A stranger got a photo.")
        except HTTPError as refusal:
            assert refusal.status == 404


def play(log_path):
    store = Store(log_path)
    check_go_ahead(store)
    trim, _ = (store.ask(title, 8, 15_000_000) for title in ("Trim", "Safe"))
    check_paging(store)
    check_wandering(store, ["Trim", "Safe"])
    check_photos_as_sent(store, *trim)


if __name__ == "__main__":
    if find_chromium():
        with_server(play)
    else:
        with open(os.environ["SKIP_FILE"], "w") as reason:
            reason.write("There's no Chromium.")
