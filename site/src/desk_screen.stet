// The first screen, which has every open question in the order that this person should take them.
import icons { Icon }
import widgets/relative_time { RelativeTime }
import ../../share/hours { in_hours }
import ../../share/roles { Role }
import ../../share/status { Status }
import ../../src/account
import ../../src/card { Card }
import ../../src/desk
import ../../src/shops
import ./desk_row { DeskRow }
import ./layout { Shell }
import ./parts { day_and_time, has_open_send_back }
import ./shops_screen { NoShops }

const designer_piles: List<Status> = [:overdue, :waiting, :built]
const crew_piles: List<Status> = [:overdue, :to_redo, :to_build, :waiting, :built]

pub table desk_name(role: Role) -> Str {
  :fitter or :foreman => "Tonight"
  :designer           => "To answer"
  :manager            => "Overview"
}

// `shop` is the id of the one store to show, or "" for them all.
view DeskScreen(edit shop: Text = "") at "/" in Shell {
  live me = await Server.account.me()
  live all_shops = await Server.shops.list()
  live all_cards = await Server.desk.open_questions()
  live piles = if @me.role is :designer { designer_piles } else { crew_piles }

  // The address may name a store that's no longer theirs, which mustn't hide their others.
  live picked = if @all_shops.any(it => it.id == @shop) { @shop } else { "" }
  live cards = @all_cards.filter(
    card => @piles.has(card.status) and (@picked == "" or card.shop_id == @picked)
  )

  <title>{desk_name(@me.role)}</title>
  <header>
    <hgroup>
      <h1>{desk_name(@me.role)}</h1>
      <p>"The earliest deadline comes first, and then the most hours at risk."</p>
    </hgroup>
    if @all_shops.size > 1 {
      <select aria-label="Store" value={@picked} on.change={@shop = value}>
        <option value="">"All stores"</option>
        for choice in @all_shops { <option value={choice.id}>{choice.setup.name}</option> }
      </select>
    }
    if @me.may_ask and not @all_shops.is_empty() {
      <a class="button primary" href="/ask?shop={@picked}">
        <Icon name={icons.plus}/>"Ask a question"
      </a>
    }
  </header>
  if @all_shops.is_empty() {
    <NoShops is_manager={@me.role is :manager}/>
  } else if @cards.is_empty() {
    <p class="empty"><Icon name={icons.circle_check}/>"All clear. No question is waiting."</p>
  } else {
    <Figures cards={@cards}/>
    sent_back = @cards.filter(has_open_send_back)
    if @me.role is not :designer {
      <Pile
        id="sent_back"
        title="Sent back"
        tone="warning"
        hint="The designer is waiting to hear from the crew."
        cards={sent_back}
        shows_send_backs={true}
      />
    }
    for status in @piles {
      <Pile
        id={status.name}
        title={status.label}
        tone={status.tone}
        hint={explanation(status)}
        cards={@cards.filter(card => card.status == status and not has_open_send_back(card))}
      />
    }
    if @me.role is :designer {
      <Pile
        id="with_the_crew"
        title="With the crew"
        tone="settled"
        hint="These were sent back. You can still answer them."
        cards={sent_back}
      />
    }
  }
}

view Figures(cards: [Card]) {
  live undecided = cards.filter(card => card.status is :waiting | :overdue)
  live built = cards.filter(card => card.status is :built)

  <dl class="stats">
    <div>
      <dt>"Hours at risk"</dt>
      <dd>{hours_to_undo(@undecided)}</dd>
      <dd>"in {@undecided.size.with_noun("open question", "open questions")}"</dd>
    </div>
    <div>
      <dt>"Built with no answer"</dt>
      <dd>{hours_to_undo(@built)}</dd>
      <dd>"to undo {@built.size.with_noun("fallback", "fallbacks")}"</dd>
    </div>
    if cards.first_where(card => card.status is :waiting) is some(next) {
      <div class="wide-only">
        <dt>"Next deadline"</dt>
        <dd><RelativeTime at={next.details.deadline}/></dd>
        <dd>{day_and_time(next.details.deadline)}</dd>
      </div>
    }
  </dl>
}

fn hours_to_undo(cards: [Card]) -> Text { in_hours(cards.sum(card => card.details.undo_hours)) }

view Pile(
  title: Str,
  tone: Literal,
  hint: Str,
  cards: [Card],
  shows_send_backs: Bool = false,
  ...div,
) {
  if cards.is_empty() { return }
  <div class="pile" ...>
    <div class="row">
      <h2>{title}</h2>
      <span class="badge {tone}">"{cards.size}"</span>
      <p class="muted">{hint}</p>
    </div>
    <ul>
      for card in cards {
        <DeskRow card={card} shows_send_back={shows_send_backs}/>
      }
    </ul>
  </div>
}

table explanation(status: Status) -> Str {
  :overdue  => "The foreman may go ahead. Until then, an answer costs nothing."
  :waiting  => "There's still time to answer."
  :built    => "Still unanswered. Any other choice means rework."
  :to_redo  => "The answer differs from the fallback that was built."
  :to_build => "The designer has answered."
  else      => ""
}
