import calls { Edit }
import server/access_test { Customer }
import server/scenarios { TestClient, anonymous, wait }
import server/two_worlds
import ../share/details { Details, Terms }
import ../share/objection { Objection }
import ./account { joined, signed_in }
import ./comments
import ./decisions
import ./desk
import ./helpers/cast { high_street }
import ./helpers/samples { gap, notch, picture, pipe_details, shift, steel }
import ./helpers/times { tonight }
import ./main { play }
import ./nights
import ./people { invited }
import ./photos
import ./questions { NewQuestion }
import ./send_backs
import ./shops { Setup }
import ./upkeep

// This fails if someone can see or change what's at another's store, or use what's only for
// managers. It finds each export by itself.
test "each route keeps users apart" with scenarios {
  set_time_limit(5m)
  access_test.run(play, set_up_users, [
    :shared("/_calls/account/join"),
    :shared("/_calls/reset/*"),
  ])
}

// This plays a scene twice, changing only a secret, and fails if any route then sends an outsider
// something different.
test "only a manager can tell what someone's email address is" with scenarios {
  set_time_limit(5m)
  two_worlds.run(play, worlds => {
    (admin, (bo, _)) = (signed_in("admin"), invited("bo"))
    _ = worlds.secretly_either(
      owner: admin,
      outsiders: [bo, anonymous()],
      () => admin.post_call(Server.people.invite("Ann", "ann@example.com", :fitter)),
      () => admin.post_call(Server.people.invite("Ann", "amy@example.com", :fitter)),
    )
  })
}

test "another store's team can't tell what was asked" with scenarios {
  set_time_limit(5m)
  two_worlds.run(play, worlds => {
    team = high_street()
    ((flo, flo_id), (dirk, dirk_id)) = (invited("flo", :foreman), invited("dirk", :designer))
    _ = team.manager.send(Server.shops.add(Setup { name: "Quayside", team: [flo_id, dirk_id] }))
    pipe = pipe_details(tonight)
    safe = Details { ..pipe, title: "Where does the safe go?", undo_hours: 30 }
    _ = worlds.secretly_either(
      owner: team.fay,
      outsiders: [flo, dirk, anonymous()],
      () => team.fay.post_call(team.asking(pipe)),
      () => team.fay.post_call(team.asking(safe)),
    )

    // These guess the question, rightly in one world and wrongly in the other.
    id = copy team.fay.send(Server.desk.open_questions())[0].id
    seen = Terms { details: pipe, is_built: false }
    _ = flo.post_call(Server.upkeep.revise(id, Edit.of(pipe, safe)))
    _ = flo.post_call(Server.upkeep.withdraw(id, pipe))
    _ = flo.post_call(Server.decisions.go_ahead(id, seen, none))
    _ = flo.post_call(Server.send_backs.reply(id, seen, "Because", false))
    _ = flo.post_call(Server.send_backs.accept(id, seen))
    _ = flo.post_call(Server.photos.add(id, picture()))
    _ = flo.post_call(Server.nights.put_off(team.shop_id, tonight + 24h))
    _ = dirk.post_call(Server.decisions.answer(id, seen, notch, ""))
    _ = dirk.post_call(Server.send_backs.send(id, seen, Objection { note: "Why?" }))
  })
}

test "another store's team can't tell what was answered, sent back, said or photographed"
    with scenarios {
  set_time_limit(5m)
  two_worlds.run(play, worlds => {
    (team, (flo, flo_id)) = (high_street(), invited("flo", :foreman))
    _ = team.manager.send(Server.shops.add(Setup { name: "Quayside", team: [flo_id] }))
    (id, disputed) = (team.ask(), team.ask())
    wait(5m)
    team.frank.send(team.going_ahead(id))

    // Only the first world has any rework.
    for (one, other) in [
      (team.answering(id, notch), team.answering(id, shift)),
      (team.sending_back(disputed, steel), team.sending_back(disputed, gap)),
      (Server.comments.add(id, "It's gas"), Server.comments.add(id, "It's water")),
      (Server.photos.add(id, picture()), Server.photos.add(id, picture("GIF89a, and a safe"))),
    ] {
      reply = worlds.secretly_either(
        owner: team.dana,
        outsiders: [flo, anonymous()],
        () => team.dana.post_call(one),
        () => team.dana.post_call(other),
      )
      expect reply.status() == 200
    }
  })
}

// This is called for each of two teams, on one server.
fn set_up_users(name: Str) -> Customer {
  (signed_out, manager) = (joined("old-{name}"), signed_in("admin"))
  expect signed_out.post("/_calls/sign_out", "").status() == 204
  (leaver, leaver_id) = invited("left-{name}", :manager)
  (foreman, foreman_id) = invited(name, :foreman)
  (designer, designer_id) = invited("designer-{name}", :designer)
  shop_id = manager.send(Server.shops.add(Setup {
    name: "{name}'s store",
    team: [foreman_id, designer_id],
  }))

  work_a_shift(name, shop_id, foreman, designer)
  Customer {
    people: [foreman, designer],
    staff: [copy manager],
    staff_only: ["/_calls/people/*", "/_calls/shops/add", "/_calls/shops/update"],
    refused: [(signed_out, "/_calls/account/me")],
    leavers: [(leaver, manager.new_call(Server.people.set_disabled(leaver_id, true)))],
  }
}

// The test can't make up a valid question or wait for its deadline, so this shows it each call.
fn work_a_shift(name: Str, shop_id: Str, foreman: TestClient, designer: TestClient) {
  details = Details {
    ..pipe_details(Clock.now() + 5s),
    title: "{name}'s pipe",
    place: name,
    background: name,
  }

  ids = List.filled_by(4, _ => foreman.send(Server.questions.ask(NewQuestion { shop_id, details })))
  _ = foreman.send(Server.upkeep.revise(ids[1], Edit.of(details, Details {
    ..details,
    title: "{name}'s duct",
    deadline: details.deadline + 24h,
  })))

  foreman.send(Server.upkeep.withdraw(ids[2], details))
  foreman.send(Server.photos.add(ids[1], picture("GIF89a, by {name}")))
  seen = Terms { details, is_built: false }
  designer.send(Server.send_backs.send(ids[0], seen, Objection { note: "{name}'s note" }))
  objection = Objection { note: name, option: "{name}'s way", deadline: details.deadline + 48h }
  edited = Terms {
    details: foreman.send(Server.questions.one(ids[1])).details,
    is_built: false,
    edit_count: 1,
  }

  designer.send(Server.send_backs.send(ids[1], edited, objection))
  foreman.send(
    Server.send_backs.reply(ids[1], Terms { ..edited, message_count: 1 }, "{name}'s reply", true)
  )
  designer.send(Server.send_backs.send(ids[3], seen, objection))
  foreman.send(Server.send_backs.accept(ids[3], Terms { ..seen, message_count: 1 }))
  wait(5s)
  foreman.send(
    Server.decisions.go_ahead(ids[0], Terms { ..seen, message_count: 1 }, "{name}'s reason")
  )
  built = Terms { details, is_built: true, message_count: 1 }
  designer.send(Server.decisions.answer(ids[0], built, notch, name))
  foreman.send(Server.upkeep.finish(ids[0]))
  expect foreman.send(Server.nights.put_off(shop_id, details.deadline + 72h)).moved == [2]
}
