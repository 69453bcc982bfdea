// Who may see and do what. Queries and mutations get their rows from these functions, and don't
// test the user themselves.
import server/backend { User }
import ../share/roles
import ./state { Shop, State }

fn may_see(user: User, shop: Shop) -> Bool {
  roles.with_rank(user.role) is :manager or shop.team.has(user.id)
}

// The stores that the user may see, each with its id.
pub fn shops(db: State, user: User) -> List<(Text, Shop)> {
  db.shops.all().to_list().filter(((_, shop)) => may_see(user, shop))
}
