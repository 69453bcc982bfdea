import server/access_test { Customer }
import server/scenarios { anonymous }
import server/two_worlds
import ./account { joined, signed_in }
import ./main { play }
import ./people { invited }
import ./shops { Setup }

// This fails if someone can see or change what's at another's store, or use what's only for
// managers. It finds each export by itself.
test "each route keeps users apart" with scenarios {
  set_time_limit(5m)
  access_test.run(play, set_up_users, [
    :shared("/_calls/account/join"),
    :shared("/_calls/reset/*"),
  ])
}

// This plays a scene twice, changing only a secret, and fails if any route then sends an outsider
// something different.
test "only a manager can tell what someone's email address is" with scenarios {
  set_time_limit(5m)
  two_worlds.run(play, worlds => {
    (admin, (bo, _)) = (signed_in("admin"), invited("bo"))
    _ = worlds.secretly_either(
      owner: admin,
      outsiders: [bo, anonymous()],
      () => admin.post_call(Server.people.invite("Ann", "ann@example.com", :fitter)),
      () => admin.post_call(Server.people.invite("Ann", "amy@example.com", :fitter)),
    )
  })
}

// This is called for each of two teams, on one server.
fn set_up_users(name: Str) -> Customer {
  (signed_out, manager) = (joined("old-{name}"), signed_in("admin"))
  expect signed_out.post("/_calls/sign_out", "").status() == 204
  (leaver, leaver_id) = invited("left-{name}", :manager)
  (user, user_id) = invited(name, :foreman)
  _ = manager.send(Server.shops.add(Setup { name: "{name}'s store", team: [user_id] }))
  Customer {
    people: [user],
    staff: [copy manager],
    staff_only: ["/_calls/people/*", "/_calls/shops/add", "/_calls/shops/update"],
    refused: [(signed_out, "/_calls/account/me")],
    leavers: [(leaver, manager.new_call(Server.people.set_disabled(leaver_id, true)))],
  }
}
