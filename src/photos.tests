import test_tabs { css }
import server/scenarios { anonymous, kill, start, wait }
import ./account { joined }
import ./helpers/cast { high_street }
import ./helpers/samples { picture }
import ./main { play }

test "a fitter adds a photo, opens it and removes it" with scenarios, test_tabs {
  play(() => {
    team = high_street()
    tab = team.fay.open_tab("/questions/{team.ask()}")
    tab.add_file("pipe.gif", "image/gif", picture().bytes)
    tab.drop_files(css(".drop-zone"), ["pipe.gif"])
    expect team.dana.open_tab("/").texts(css(".extra")) == ["1 photo"]
    tab.click("Open photo 1")
    expect tab.count(css("dialog img")) == 1 and tab.received_text().contains("and then a pipe")
    tab.click("Remove")
    tab.click("Remove it")
    expect tab.count(css("img")) == 0
  })
}

// test/slow_line.py has what needs a real browser's connections.
test "a photo that won't load doesn't keep back the others, and is shown once it does"
    with scenarios, test_tabs {
  play(() => {
    team = high_street()
    id = team.ask()
    for _ in 0..3 { team.fay.send(Server.photos.add(id, picture())) }
    stuck = copy team.fay.send(Server.photos.list(id))[0].id
    tab = team.frank.open_tab("/")
    tab.set_network(:lost_request(1_000), only: "GET /photos/{id}/{stuck}")
    tab.visit("/questions/{id}")
    wait(1m)
    expect tab.texts(css(".thumbnail")) == ["Loading…", "", ""] and tab.count(css("img")) == 2
    tab.set_network(:ok)
    wait(15s)
    expect tab.count(css(".thumbnail img")) == 3 and not tab.is_visible("Loading…")
  })
}

test "a hidden tab fetches its photos when it's shown, the enlarged one first"
    with scenarios, test_tabs {
  play(() => {
    team = high_street()
    id = team.ask()
    for name in ["pipe", "trim", "safe"] {
      team.fay.send(Server.photos.add(id, picture("GIF89a of a {name}")))
    }

    tab = team.frank.open_tab("/")
    tab.set_network(:lost_request(1_000), only: "GET /photos/")
    tab.visit("/questions/{id}")
    tab.click("Open photo 3")
    expect tab.texts(css("dialog .loading")) == ["Loading…"]
    tab.hide()
    tab.set_network(:ok)
    wait(1m)
    expect not tab.received_text().contains("GIF89a")

    tab.show()
    wait(1s)
    fetched = tab.received_text().split_text("GIF89a of a ").list()[1..].map(it => Text(it[..4]))
    expect fetched == ["safe", "pipe", "trim"] and tab.count(css("img")) == 4
  })
}

test "only the team sees a photo, and only its owner or a manager removes it" with scenarios {
  play(() => {
    (team, stranger) = (high_street(), joined("otto"))
    id = team.ask()
    team.fay.send(Server.photos.add(id, picture()))
    kill()
    start([])
    photo = copy team.dana.send(Server.photos.list(id))[0]
    address = "/photos/{id}/{photo.id}"
    expect [team.dana, stranger, anonymous()].map(it => it.get(address).status()) == [200, 404, 401]
    expect stranger.send(Server.photos.add(id, picture())) fails e and e.kind is :not_found

    removing = Server.photos.remove(id, photo.id)
    expect not photo.may_remove
    expect team.dana.send(removing) fails e and e.kind is :forbidden
    team.manager.send(removing)
    expect team.fay.get(address).status() == 404
  })
}

// privacy_proofs.stet doesn't reach these two routes.
test "a stranger's upload or download is refused just as if the question didn't exist"
    with scenarios {
  play(() => {
    (team, stranger) = (high_street(), joined("otto"))
    id = team.ask()
    for _ in 0..each(1, 8) { team.fay.send(Server.photos.add(id, picture())) }
    photo_id = copy team.fay.send(Server.photos.list(id))[0].id
    upload = each(picture(), picture("<script>"))
    refusals = [id[..], "no-such-question"].map(guess => {
      adding = stranger.post_call(Server.photos.add(guess, upload))
      fetching = stranger.get("/photos/{guess}/{photo_id}")
      (adding.status(), copy adding.body, fetching.status(), copy fetching.body)
    })

    expect refusals[0] == refusals[1] and refusals[0].0 == 404
  })
}

test "a question takes only pictures, and up to eight" with scenarios {
  play(() => {
    team = high_street()
    id = team.ask()
    expect team.fay.send(Server.photos.add(id, picture("<script>"))) fails e
      and e.message.contains("Choose a JPEG")
    for _ in 0..8 { team.fay.send(Server.photos.add(id, picture())) }
    expect team.fay.send(Server.photos.add(id, picture())) fails e
      and e.message.contains("up to 8 photos")
  })
}
