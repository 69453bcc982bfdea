// The stores that a person may see.
import ../../src/shops
import ./layout { Shell }

view ShopsScreen() at "/" in Shell {
  live all_shops = await Server.shops.list()

  <title>"Stores"</title>
  <h1>"Stores"</h1>
  if @all_shops.is_empty() {
    <p class="empty">"You aren't on a store's team yet. Ask your manager to add you."</p>
  }
  <ul class="list">
    for shop in @all_shops { <li>{shop.name}</li> }
  </ul>
}
