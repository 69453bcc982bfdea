#!/usr/bin/env python3
"""Stays on a slow line until every photo has come, which takes over three minutes.

After `stet build`: PROGRAM=$PWD/tmp/main PORT=8090 URL=http://127.0.0.1:8090 slow/photos_arrive.py
"""
import pathlib, sys

sys.dont_write_bytecode = True
sys.path.insert(0, str(pathlib.Path(__file__).parent.parent / "test"))
from built_server import URL, with_server
from chromium import Tab, browser
from photo_scene import SLOW, Store, open_desk, open_question, shows_thumbnails


def play(log_path):
    store = Store(log_path)
    store.ask("Pipe", 6, 4_000_000)
    store.ask("Trim", 1, 15_000_000)
    with browser(URL, store.frank) as phone:
        frank = Tab(phone, "/", SLOW)
        open_question(frank, "Pipe")
        shows_thumbnails(frank, 6, seconds=150)
        open_desk(frank)
        open_question(frank, "Trim")
        shows_thumbnails(frank, 1, seconds=100)

        # They aren't fetched a second time.
        open_desk(frank)
        open_question(frank, "Pipe")
        shows_thumbnails(frank, 6, seconds=10)


with_server(play)
