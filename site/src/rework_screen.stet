// The total of the rework, by store and by question.
import icons { Icon }
import ../../share/hours { Hours, in_hours }
import ../../src/rework { Case, ShopRework }
import ./layout { Shell }
import ./rework_table { ReworkTable }

view ReworkScreen() at "/rework" in Shell {
  live shops = await Server.rework.by_shop()
  live cases = @shops.flat_map(shop => copy shop.cases)

  <title>"Rework"</title>
  <header>
    <hgroup>
      <h1>"Rework"</h1>
      <p>"It counts only when an answer differs from a fallback that was already built."</p>
    </hgroup>
  </header>
  <Totals cases={@cases} agreed={@shops.sum(shop => shop.agreed)}/>
  if @cases.is_empty() {
    <p class="empty"><Icon name={icons.circle_check}/>"Nothing has had to be taken out."</p>
  } else {
    <section><h2>"By store"</h2><Bars shops={@shops.filter(shop => shop.hours > 0)}/></section>
    <section><h2>"By question"</h2><ReworkTable cases={@cases}/></section>
  }
}

view Totals(cases: [Case], agreed: Int) {
  live to_do = cases.filter(case => not case.is_done)

  <dl class="stats">
    <div>
      <dt>"Total rework"</dt>
      <dd>{in_hours(cases.sum(case => case.hours))}</dd>
      <dd>"from {cases.size.with_noun("late answer", "late answers")}"</dd>
    </div>
    <div>
      <dt>"Still to do"</dt>
      <dd>{in_hours(@to_do.sum(case => case.hours))}</dd>
      <dd>"on {@to_do.size.with_noun("question", "questions")}"</dd>
    </div>
    <div>
      <dt>"Fallbacks confirmed"</dt>
      <dd>"{agreed}"</dd>
      <dd>"answered late, at no cost"</dd>
    </div>
  </dl>
}

view Bars(shops: [ShopRework]) {
  most: Hours = shops.map(shop => shop.hours).max() else return

  <ul class="bars">
    for shop in shops {
      <li>
        <span class="name">{shop.name}</span>
        <span class="track">
          <span class="bar" style.width="{shop.hours.units * 100 / most.units}%"></span>
        </span>
        <strong>{in_hours(shop.hours)}</strong>
      </li>
    }
  </ul>
}
