// The stores that are being remodeled, and who works at each.
import server/backend { User }
import ./access
import ./state { State }

pub data Shop { key id: Text, name: Text, address: Text, is_handed_over: Bool }

export query list(user: User, db: State) -> List<Shop> {
  access.shops(db, user).map(((id, shop)) => {
    Shop { id, name: shop.name, address: shop.address, is_handed_over: shop.is_handed_over }
  })
}
