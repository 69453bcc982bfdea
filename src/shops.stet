// The stores that are being remodeled, and who works at each.
import calls { Edit }
import unicode
import server/backend { Staff, Tx, User }
import ../share/roles { Role }
import ./access
import ./account
import ./state { database, State }

// What a manager fills in. `team` has user ids.
pub data Setup {
  name: state.Name,
  address: state.Address = "",
  team: List<Text> = [],
  is_handed_over: Bool = false,
}

// `is_invited` is true until they've accepted their invitation.
pub data Teammate { key id: Text, name: Text, role: Role, is_invited: Bool }

// `teammates` leaves out anyone whose account is disabled.
pub data Shop { key id: Text, setup: Setup, teammates: List<Teammate> }

// Stores that have been handed over come last.
export query list(user: User) -> List<Shop> {
  access.shops(database.state(), user)
    .map(viewer => shown(viewer))
    .sorted_by(shop => (shop.setup.is_handed_over, unicode.lower(shop.setup.name)))
}

export query one(user: User, id: Text) -> Shop { shown(access.shop(database.state(), user, id)) }

export mutation add(_: Staff, edit db: State, edit tx: Tx, setup: Setup) -> Text {
  id = tx.new_id()
  db.shops.insert(id, to_save(db, id, setup))
  id
}

export mutation update(_: Staff, edit db: State, id: Text, change: Edit<Setup>) -> Setup {
  saved = db.shops.get(id) else fail calls.not_found()
  setup = change.over(setup_of(saved))
  db.shops.put(id, to_save(db, id, setup))
  setup
}

fn to_save(db: State, id: Str, setup: Setup) -> state.Shop {
  Setup { name, address, team, is_handed_over } = setup
  if not team.all(user_id => db.names.has(user_id)) {
    fail calls.invalid("Someone on that team no longer has an account.")
  }

  if Set.of(team).size != team.size { fail calls.invalid("Someone is on that team twice.") }
  if name != db.shops.get(id)?.name and db.is_name_taken(name, by_other_than: id) {
    fail calls.invalid("Another store has that name.", field: "name")
  }

  state.Shop { name, address, team, is_handed_over }
}

fn setup_of(shop: state.Shop) -> Setup {
  state.Shop { name, address, team, is_handed_over } = shop
  Setup { name, address, team, is_handed_over }
}

fn shown(viewer: access.Viewer) -> Shop {
  teammates = viewer.shop.team.filter_map(id => teammate(id))
  Shop {
    id: viewer.shop_id(),
    setup: setup_of(viewer.shop),
    teammates: teammates.sorted_by(person => -person.role.rank()),
  }
}

fn teammate(id: Str) -> Teammate? {
  member = try database.members().get(id)
  if member.disabled { return none }
  Teammate {
    id,
    name: account.name_of(database.state(), id),
    role: roles.with_rank(member.role),
    is_invited: member.invited,
  }
}
