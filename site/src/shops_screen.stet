// The stores that a person may see.
import avatar { Avatar }
import icons { Icon }
import ../../share/roles { Role }
import ../../src/account
import ../../src/shops { Shop }
import ./layout { Shell }
import ./parts { InvitedBadge }
import ./shop_form { ShopDialog }

view ShopsScreen() at "/stores" in Shell {
  live me = await Server.account.me()
  live all_shops = await Server.shops.list()
  live is_manager = @me.role is :manager
  var is_adding = false

  <title>"Stores"</title>
  <header>
    <hgroup>
      <h1>"Stores"</h1>
      <p>"Each has a log of its questions, which only its team and the managers can see."</p>
    </hgroup>
    if @is_manager {
      <button class="primary" on.click={@is_adding = true}>
        <Icon name={icons.plus}/>"Add a store"
      </button>
    }
  </header>
  if @all_shops.is_empty() { <NoShops is_manager={@is_manager}/> }
  <div class="shops">
    for shop in @all_shops { <ShopCard shop={shop} may_edit={@is_manager}/> }
  </div>
  if @is_adding { <ShopDialog shop={none} on.close={@is_adding = false}/> }
}

pub view NoShops(is_manager: Bool) {
  <p class="empty">
    <Icon name={icons.store}/>
    if is_manager {
      "There are no stores yet. Invite your people, and then add a store with its team."
    } else {
      "You aren't on a store's team yet. Ask your manager to add you."
    }
  </p>
}

view ShopCard(shop: Shop, may_edit: Bool) {
  var is_editing = false

  <article class="card stack">
    <div class="heading">
      <hgroup>
        <h2><a href="/stores/{shop.id}">{shop.setup.name}</a></h2>
        <p>{shop.setup.address}</p>
      </hgroup>
      if shop.setup.is_handed_over { <span class="badge">"Handed over"</span> }
      if may_edit {
        <button class="small" aria-label="Edit {shop.setup.name}" on.click={@is_editing = true}>
          "Edit"
        </button>
      }
    </div>
    <ul class="team">
      for person in shop.teammates {
        <li>
          <Avatar name={person.name}/>
          <span class="name">{person.name}</span>
          if person.is_invited { <InvitedBadge/> }
          <small class="muted">{person.role.label}</small>
        </li>
      }
    </ul>
    if lacks(shop, :designer) {
      <p class="alert warning">"Without a designer, nobody can answer."</p>
    }
    if lacks(shop, :foreman) {
      <p class="alert warning">"Without a foreman, nobody can go ahead."</p>
    }
  </article>
  if @is_editing {
    <ShopDialog shop={copy shop} on.close={@is_editing = false}/>
  }
}

fn lacks(shop: Shop, role: Role) -> Bool {
  not shop.setup.is_handed_over
    and not shop.teammates.any(person => person.role == role and not person.is_invited)
}
