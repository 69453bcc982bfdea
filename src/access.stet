// Who may see and do what. Queries and mutations get their rows from these functions, and don't
// test the user themselves.
import calls
import server/backend { User }
import server/private_rows { Reader }
import ../share/roles { Role }
import ./state { Shop, State }

// Someone who has been let in to one store. Only this file can make one.
pub check Viewer { reader: Reader, user_id: Text, role: Role, pub readonly shop: Shop }

pub fn Viewer.shop_id(self) -> Str { @reader.owner }

pub fn viewer_for(db: State, user_id: Str, role: Role, shop_id: Str) -> Viewer? {
  claim (result is not none)
    == (db.shops.row(shop_id) is some(saved) and (role is :manager or saved.team.has(user_id)))
  claim if result is some(viewer) { viewer.shop_id() == shop_id }

  found = try db.shops.get(shop_id)
  if role is not :manager and not found.team.has(user_id) { return none }
  Viewer { reader: private_rows.read_as(shop_id), user_id, role, shop: found }
}

fn let_in(db: State, user: User, shop_id: Str) -> Viewer? {
  viewer_for(db, user.id, roles.with_rank(user.role), shop_id)
}

// A stranger gets the same answer as they would for a store that doesn't exist.
pub fn shop(db: State, user: User, id: Str) -> Viewer {
  let_in(db, user, id)
    else fail calls.not_found("That store doesn't exist, or you aren't on its team.")
}

pub fn shops(db: State, user: User) -> List<Viewer> {
  db.shops.all().keys().filter_map(id => let_in(db, user, id))
}
