#!/usr/bin/env python3
"""Runs the built server with many questions of the largest size, and races real requests at each."""
import sys, time
from concurrent.futures import ThreadPoolExecutor
from datetime import datetime, timezone

sys.dont_write_bytecode = True
from built_server import add_photo, invite, sign_in, wait_for, with_server

QUESTIONS = 300
EDITS = 300
SEND_BACKS = 300
STORES = 300


def largest_details(deadline, symbol="🔨", undo_hours=999):
    return {
        "title": symbol * 160,
        "place": symbol * 80,
        "background": symbol * 2000,
        "options": [{"id": id, "text": f"{id}" + symbol * 199} for id in range(5)],
        "fallback": 0,
        "deadline": datetime.fromtimestamp(deadline, timezone.utc).isoformat(),
        "undo_hours": undo_hours,
    }


def ask_largest(foreman, shop_id, seconds_left=10):
    details = largest_details(int(time.time()) + seconds_left)
    return foreman.call("questions/ask", new={"shop_id": shop_id, "details": details}), details


def terms(details, is_built=False, edit_count=0, message_count=0):
    return {"details": details, "is_built": is_built, "edit_count": edit_count, "message_count": message_count}


def answer(designer, id, details, is_built, edit_count=0):
    seen = terms(details, is_built, edit_count)
    return designer.attempt("decisions/answer", id=id, seen=seen, choice=1, remark="🔨" * 2000)


def race(pool, foreman, designer, id, details):
    """Returns whether the foreman won."""
    answering = pool.submit(answer, designer, id, details, False)
    going_ahead = pool.submit(foreman.attempt, "decisions/go_ahead", id=id, seen=terms(details))
    refusals = [result for status, result in (answering.result(), going_ahead.result()) if status != 200]
    assert [refusal.get("code") for refusal in refusals] == ["overtaken"], refusals
    return going_ahead.result()[0] == 200


def check_largest_photo(person, id):
    photo = b"GIF89a".ljust(15_000_000, b"x")
    add_photo(person, id, photo)
    assert person.get(f"/photos/{id}/{person.call('photos/list', id=id)[0]['id']}") == photo


def check_long_history(foreman, designer, shop_id):
    """Each edit changes every part of the question."""
    id, details = ask_largest(foreman, shop_id, seconds_left=3600)
    for number in range(EDITS):
        edited = largest_details(int(time.time()) + 7200 + number, "🔧🔩"[number % 2], number % 1000)
        details = foreman.call("upkeep/revise", id=id, change={"was": details, "now": edited})
    edits = [entry["changes"] for entry in designer.call("history/entries", id=id)]
    assert [changes["undo_hours"]["became"] for changes in edits] == [n % 1000 for n in range(EDITS)]
    assert all(len(changes) == 7 and all(changes.values()) for changes in edits)
    assert answer(designer, id, details, is_built=False, edit_count=EDITS)[0] == 200


def largest_objection(deadline=None):
    asked_for = deadline and datetime.fromtimestamp(deadline, timezone.utc).isoformat()
    return {"note": "🔨" * 2000, "option": "🔧" * 200, "deadline": asked_for}


def terms_now(person, id):
    card = person.call("questions/one", id=id)
    return terms(card["details"], "built" in card, card["edit_count"], card["message_count"])


def check_long_exchange(foreman, designer, shop_id):
    """Each send-back has every part, and each reply grants the time."""
    id, _ = ask_largest(foreman, shop_id, seconds_left=3600)
    for number in range(SEND_BACKS):
        objection = largest_objection(int(time.time()) + 7200 + number)
        designer.call("send_backs/send", id=id, seen=terms_now(designer, id), objection=objection)
        foreman.call("send_backs/reply", id=id, seen=terms_now(foreman, id), text="🔩" * 2000, grants_time=True)
    entries = designer.call("history/entries", id=id)
    assert [entry["event"]["by"] for entry in entries] == ["designer", "foreman"] * SEND_BACKS
    assert all(entry["changes"]["deadline"] for entry in entries[1::2])


def check_acceptances(foreman, designer, shop_id):
    """Each own option is accepted just as the foreman also goes ahead over it."""
    ids = [ask_largest(foreman, shop_id, seconds_left=5)[0] for _ in range(SEND_BACKS)]
    for id in ids:
        designer.call("send_backs/send", id=id, seen=terms_now(designer, id), objection=largest_objection())
    desk = foreman.call("desk/open_questions")
    assert sum("send_back" in card and card["send_back"]["is_open"] for card in desk) == SEND_BACKS
    wait_for(lambda: foreman.call("questions/one", id=ids[-1])["status"] == "overdue")

    with ThreadPoolExecutor(2) as pool:
        for id in ids:
            seen = terms_now(foreman, id)
            accepting = pool.submit(foreman.attempt, "send_backs/accept", id=id, seen=seen)
            going_ahead = pool.submit(foreman.attempt, "decisions/go_ahead", id=id, seen=seen, reason="🔨" * 2000)
            refusals = [result for status, result in (accepting.result(), going_ahead.result()) if status != 200]
            assert [refusal.get("code") for refusal in refusals] == ["overtaken"], refusals
            card = foreman.call("questions/one", id=id)
            assert card["status"] == ("to_build" if accepting.result()[0] == 200 else "built")


def check_nights(manager, foreman, designer, team):
    """The same time is sent twice at once, while the designer answers the questions."""
    shop_id = manager.call("shops/add", setup={"name": "Canceled", "team": team})
    asked = [ask_largest(foreman, shop_id, seconds_left=3600) for _ in range(QUESTIONS)]
    until = datetime.fromtimestamp(int(time.time()) + 86400, timezone.utc).isoformat()
    with ThreadPoolExecutor(4) as pool:
        answers = [pool.submit(answer, designer, *question, False) for question in asked[:20]]
        nights = [pool.submit(foreman.call, "nights/put_off", shop_id=shop_id, until=until) for _ in range(2)]
        answers += [pool.submit(answer, designer, *question, False) for question in asked[20:40]]

    answered = [number for number, sent in enumerate(answers, 1) if sent.result()[0] == 200]
    moved = [number for number in range(1, QUESTIONS + 1) if number not in answered]
    assert sorted(night.result()["moved"] for night in nights) == [[], moved]
    for number, (id, _) in enumerate(asked, 1):
        assert len(designer.call("history/entries", id=id)) == (number in moved)


def check_store_names(manager):
    """Each of the longest names is sent twice at once, in capitals and not."""
    def add(name):
        return manager.attempt("shops/add", setup={"name": name})

    with ThreadPoolExecutor(2) as pool:
        for number in range(STORES):
            name = f"{number}".ljust(100, "é")
            refusals = [result for status, result in pool.map(add, [name, name.upper()]) if status != 200]
            assert [refusal["message"] for refusal in refusals] == ["Another store has that name."]


def play(log_path):
    manager = sign_in("admin")
    foreman, designer = (invite(manager, role, log_path) for role in ("foreman", "designer"))
    team = [person["id"] for person in manager.call("people/list")]
    shop_id = manager.call("shops/add", setup={"name": "Flagship", "team": team})

    asked = [ask_largest(foreman, shop_id) for _ in range(QUESTIONS)]
    assert len(designer.call("desk/open_questions")) == QUESTIONS
    wait_for(lambda: manager.call("questions/one", id=asked[-1][0])["status"] == "overdue")

    with ThreadPoolExecutor(2) as pool:
        built = [question for question in asked if race(pool, foreman, designer, *question)]
    assert manager.call("rework/by_shop")[0]["hours"] == 0

    for question in built:
        assert answer(designer, *question, is_built=True)[0] == 200
    assert manager.call("rework/by_shop")[0]["hours"] == 999 * len(built)
    assert len(manager.call("shop_log/entries", shop_id=shop_id)) == QUESTIONS
    print(f"The foreman won {len(built)} of {QUESTIONS} races.")
    check_largest_photo(foreman, asked[0][0])
    check_long_history(foreman, designer, shop_id)
    check_long_exchange(foreman, designer, shop_id)
    check_acceptances(foreman, designer, shop_id)
    check_nights(manager, foreman, designer, team)
    check_store_names(manager)


if __name__ == "__main__":
    with_server(play)
