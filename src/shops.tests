import tasks
import test_tabs { BrowserTab, css, open_tab }
import server/scenarios { anonymous, checkpoint, wait }
import ../share/roles { Role }
import ./account { join_by_form, signed_in }
import ./comments
import ./desk
import ./helpers/cast { Team, high_street }
import ./helpers/mailbox { mail_to, mailed_code }
import ./helpers/monday { play_quiet_monday }
import ./helpers/samples { notch, picture, pipe_details }
import ./helpers/screen { times_said }
import ./helpers/times { tonight }
import ./main { play }
import ./people { id_of, invited }
import ./photos
import ./reset
import ./upkeep

test "a newcomer is on no team, and a sign-out clears every tab" with scenarios, test_tabs {
  play(() => {
    tab = open_tab("/")
    join_by_form(tab, "ann")
    expect tab.is_visible("You aren't on a store's team yet. Ask your manager to add you.")
    open_tab("/").click("Sign out")
    expect tab.is_visible("Sign in") and not tab.is_visible("ann")
  })
}

test "a manager adds a store, is told who its team lacks, and hands it over"
    with scenarios, test_tabs {
  play(() => {
    _ = invited("dana", :designer)
    tab = signed_in("admin").open_tab("/stores")
    tab.click("Add a store")
    tab.type("Name", "Quayside")
    tab.type("Team", "dan")
    tab.click(css("[role=option]"))
    tab.click("Save")
    expect tab.texts(css("article h2")) == ["Quayside"]
      and tab.texts(css(".team .name")) == ["dana"]
    expect tab.texts(css("article .alert")) == ["Without a foreman, nobody can go ahead."]

    tab.click("Edit Quayside")
    tab.click("Handed over, so it takes no new questions")
    tab.click("Save")
    expect tab.is_visible("Handed over") and tab.texts(css(".team .name")) == ["dana"]
  })
}

test "a store that's been handed over settles its open questions, and keeps their rework"
    with scenarios, test_tabs {
  play(() => {
    team = high_street()
    (mirror, trim, sign) =
      (team.ask_about("Mirror", 4), team.ask_about("Trim", 2), team.ask_about("Sign", 1))
    team.change_shop(setup => { setup.is_handed_over = true })
    expect team.ask() fails e and e.message.contains("takes no new questions")
    wait(5m)

    frank = team.frank.open_tab("/")
    expect frank.texts(css(".desk-row a")) == ["Mirror", "Trim", "Sign"]
    frank.click("Mirror")
    frank.click("Go ahead with the fallback")
    frank.click("Record as built")
    dana = team.dana.open_tab("/")
    dana.click("Mirror")
    dana.click("Notch the panel")
    dana.click("Send answer")

    team.fay.send(Server.comments.add(trim, "The store opens on Friday."))
    team.fay.send(Server.photos.add(trim, picture()))
    team.dana.send(team.answering(trim, notch))
    for id in [copy mirror, copy trim] { team.fay.send(Server.upkeep.finish(id)) }
    team.revise(sign, pipe_details(tonight))
    team.fay.send(Server.upkeep.withdraw(sign, pipe_details(tonight)))

    expect [mirror, trim, sign].map(id => team.card(id).status) == [:redone, :finished, :withdrawn]
    expect team.fay.send(Server.desk.open_questions()).is_empty()
    expect team.manager.open_tab("/rework").texts(css(".bars .name, .bars strong"))
      == ["High Street", "4 h"]

    team.change_shop(setup => { setup.is_handed_over = false })
    expect team.card(team.ask(pipe_details(tonight))).number == 4
  })
}

test "only a manager can add or edit a store" with scenarios, test_tabs {
  play(() => {
    team = high_street()
    setup = team.manager.send(Server.shops.one(team.shop_id)).setup
    renaming = Server.shops.update(team.shop_id, Edit.of(setup, Setup { ..setup, name: "Mine" }))
    for person in [team.fay, team.frank, team.dana] {
      tab = person.open_tab("/stores")
      expect tab.texts(css(".team .name")) == ["dana", "frank", "fay"]
      expect not tab.is_visible("Add a store") and not tab.is_visible("Edit High Street")
      expect person.send(Server.shops.add(setup)) fails e and e.kind is :forbidden
      expect person.send(renaming) fails e and e.kind is :forbidden
    }
  })
}

test "someone who is taken off a team no longer sees its store" with scenarios {
  play(() => {
    team = high_street()
    fay_id = id_of(team.manager, "fay")
    team.change_shop(setup => setup.team.retain(id => id != fay_id))
    expect team.fay.send(Server.shops.list()).is_empty()
    expect team.fay.send(Server.shops.one(team.shop_id)) fails e and e.kind is :not_found
  })
}

test "a team has only people with accounts, once each" with scenarios {
  play(() => {
    manager = signed_in("admin")
    manager.send(Server.people.invite("ivy", "ivy@example.com", :fitter))
    ivy = id_of(manager, "ivy")
    expect manager.send(Server.shops.add(Setup { name: "Quayside", team: [ivy, ivy] })) fails e
      and e.message == "Someone is on that team twice."

    adding = Server.shops.add(Setup { name: "Quayside", team: [ivy] })
    id = manager.send(adding)
    manager.send(Server.people.withdraw(ivy))
    expect manager.send(Server.shops.one(id)).setup.team.is_empty()
    expect manager.send(adding) fails e and e.message.contains("no longer has an account")
  })
}

test "a withdrawn invitation's link is dead, and a new one doesn't bring back its teams"
    with scenarios {
  play_quiet_monday(monday => {
    (team, first) = (monday.team, checkpoint())
    usual_team = team.manager.send(Server.shops.one(team.shop_id))
    team.manager.send(Server.people.invite("Ivy", "ivy@example.com", :designer))
    (ivy_id, code) = (id_of(team.manager, "ivy"), mailed_code("ivy", first))
    team.change_shop(setup => setup.team.push(ivy_id))
    team.manager.send(Server.people.withdraw(ivy_id))
    expect anonymous().send(Server.reset.set_password(code, "a-password")) fails e
      and e.message == "This link has been used or has expired."

    (ivy, _) = invited("ivy", :designer)
    shop = team.manager.send(Server.shops.one(team.shop_id))
    expect shop == usual_team and shop.teammates.map(it => copy it.name) == ["dana", "frank", "fay"]
    expect ivy.send(Server.shops.list()).is_empty()
  })
}

// ## Names

const name_is_taken = "Another store has that name."

test "a store can't be added or renamed to read like another, even one that's handed over"
    with scenarios, test_tabs {
  play(() => {
    team = high_street()
    _ = team.at_quayside()
    team.set_standing(:handed_over)
    tab = team.manager.open_tab("/stores")
    for (button, refused, accepted) in [
      ("Add a store", "high  street", "High Street 2028"),
      ("Edit Quayside", "High Street", "QUAYSIDE"),
    ] {
      tab.click(button)
      tab.type("Name", refused)
      tab.click("Save")
      expect tab.texts(css("label:has([aria-invalid=true]) + .field-error")) == [name_is_taken]
      expect tab.is_focused("Name")
      tab.type("Name", accepted)
      tab.click("Save")
    }

    expect tab.texts(css("article h2")) == ["High Street 2028", "QUAYSIDE", "High Street"]
  })
}

test "of two managers who give a store the same name at once, one is refused" with scenarios {
  play(() => {
    (team, (other, _)) = (high_street(), invited("mo", :manager))
    was = team.manager.send(Server.shops.one(team.shop_id)).setup
    adding = Server.shops.add(Setup { name: "Market Square" })
    renaming =
      Server.shops.update(team.shop_id, Edit.of(was, Setup { ..was, name: "Market Square" }))
    racing = [
      team.manager.new_call(adding),
      if each(true, false) { other.new_call(adding) } else { other.new_call(renaming) },
    ]
    simulate(only: [], () => {
      replies = tasks.map_index(2, i => racing[i].send())
      expect replies.count(reply => reply.status() == 200) == 1
      expect replies.count(reply => reply.contains(name_is_taken)) == 1
      expect other.send(Server.shops.list()).count(shop => shop.setup.name == "Market Square") == 1
    })
  })
}

const no_designer = "Without a designer, nobody can answer."
const no_foreman = "Without a foreman, nobody can go ahead."

// The names that are marked "Invited" on the store at this position in the list, and its warnings.
fn gaps_at(tab: BrowserTab, position: Int) -> List<Text> {
  card: Text = "article:nth-of-type({position + 1})"
  marked = tab.texts(css("{card} li")).filter(row => row.contains("Invited"))
  tab.texts(css("{card} .name")).filter(name => marked.any(row => row.contains(name)))
    + tab.texts(css("{card} .alert"))
}

test "someone who hasn't accepted their invitation is marked, and doesn't staff a store"
    with scenarios, test_tabs {
  play(() => {
    (team, inviting) = (high_street(), checkpoint())
    team.manager.send(Server.people.invite("Ivy", "ivy@example.com", :designer))
    team.manager.send(Server.people.invite("Ian", "ian@example.com", :foreman))
    ivy_id = id_of(team.manager, "ivy")
    team.change_shop(setup => setup.team.push(ivy_id))

    office = team.manager.open_tab("/stores")
    office.click("Add a store")
    office.type("Name", "Quayside")
    for name in ["fay", "Ivy", "Ian"] {
      office.type("Team", name)
      expect office.has_text(css("[role=option]"), "Invited") == (name != "fay")
      office.click(css("[role=option]"))
    }

    expect times_said(office, "Invited") == 3  // once on High Street's card
    office.click("Save")
    fay = team.fay.open_tab("/stores")
    for tab in [office, fay] {
      expect gaps_at(tab, 0) == ["Ivy"]
      expect gaps_at(tab, 1) == ["Ivy", "Ian", no_designer, no_foreman]
    }

    quayside = Team { ..team, shop_id: team.fay.send(Server.shops.list())[1].id }
    asking = checkpoint()
    _ = quayside.ask_about("Too early", 1)
    wait(1m)
    anonymous().send(Server.reset.set_password(mailed_code("ivy", inviting), "a-password"))
    _ = quayside.ask_about("In time", 1)
    wait(1m)
    expect mail_to("ivy", asking) is [only] and only.contains("In time")
    expect gaps_at(fay, 0) == [] and gaps_at(fay, 1) == ["Ian", no_foreman]

    for tab in [office, fay] { tab.close() }
    wait(8 * 24h)
    expect gaps_at(signed_in("fay").open_tab("/stores"), 1) == ["Ian", no_foreman]
  })
}

test "a store warns exactly when nobody in that role can sign in and see it"
    with scenarios, test_tabs {
  play(() => {
    (manager, inviting) = (signed_in("admin"), checkpoint())
    (role, warning) = each((Role.designer, no_designer), (Role.foreman, no_foreman))
    manager.send(Server.people.invite("Ivy", "ivy@example.com", role))
    id = id_of(manager, "ivy")
    _ = manager.send(Server.shops.add(Setup { name: "Quayside", team: [copy id] }))
    has_accepted = each(true, false)
    if has_accepted {
      anonymous().send(Server.reset.set_password(mailed_code("ivy", inviting), "a-password"))
    }

    if each(false, true) { manager.send(Server.people.set_disabled(id, true)) }
    wait(each(1m, 8 * 24h))

    signing_in = anonymous().post_call(Server.account.sign_in("ivy@example.com", "a-password"))
    is_staffed = signing_in.status() == 200 and signed_in("ivy").send(Server.shops.list()).size == 1
    office = signed_in("admin").open_tab("/stores")
    expect office.is_visible(warning) == not is_staffed

    // Wherever she's named, she's marked unless she has accepted.
    office.click("Edit Quayside")
    for place in [css("article"), css("dialog")] {
      is_named = office.has_text(place, "Ivy")
      expect office.has_text(place, "Invited") == (is_named and not has_accepted)
    }
  })
}
