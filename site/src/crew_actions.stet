// The crew's buttons for a question. Each is drawn only if it applies.
import icons { Icon }
import widgets/dialog
import ../../src/card { Card }
import ../../src/upkeep
import ./parts { has_open_send_back }

pub view FinishButton(card: Card) {
  fn finish(built: Str) {
    if await dialog.confirm(
      "Is “{built}” built?",
      detail: "This takes it off the crew's list for good.",
      accept: "Yes, it's built",
    ) {
      await Server.upkeep.finish(card.id)
    }
  }

  if card.status is :to_build | :to_redo
      and card.allowed.has(:finish)
      and card.answer is some(given) {
    <button on.click={await finish(given.text)}>
      <Icon name={icons.check}/>"Tick off as built"
    </button>
  }
}

pub view ReviseButtons(card: Card) {
  fn withdraw() {
    seen = copy card.details
    if await dialog.confirm(
      "Withdraw this question?",
      detail: "It stays in the store's log, but can't be answered.",
      accept: "Withdraw it",
      is_destructive: true,
    ) {
      await Server.upkeep.withdraw(card.id, seen)
    }
  }

  if can_edit(card) {
    <a class="button" href="/questions/{card.id}/edit"><Icon name={icons.pencil}/>"Edit"</a>
  }
  if can_withdraw(card) {
    <button class="ghost" on.click={await withdraw()}>"Withdraw"</button>
  }
}

pub fn can_edit(card: Card) -> Bool { can_withdraw(card) and not has_open_send_back(card) }

fn can_withdraw(card: Card) -> Bool {
  card.status is :waiting | :overdue and card.allowed.has(:revise)
}
