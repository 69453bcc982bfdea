// A question's options, which look the same whether they're being read or chosen from.
import icons { Icon }
import ../../share/details { Option }
import ../../src/card { Card }
import ./parts { letter }

pub view OptionList(card: Card) {
  <ul class="options" aria-label="Options">
    for position, option in card.details.options {
      <li
        class="option"
        class.fallback={option.id == card.details.fallback}
        class.chosen={card.answer?.choice == option.id}
      >
        <OptionText card={card} position={position} option={option}/>
        if card.answer?.choice == option.id { <AnswerBadge/> }
      </li>
    }
  </ul>
  if card.answer is some(given) and given.accepted is not none {
    <p class="option chosen">
      <span class="option-text">{given.text}</span>
      <span class="badge">"Designer's own"</span>
      <AnswerBadge/>
    </p>
  }
}

view AnswerBadge() {
  <span class="badge primary"><Icon name={icons.check}/>"Answer"</span>
}

pub view OptionText(card: Card, position: Int, option: Option) {
  <span class="letter">{letter(position)}</span>
  <span class="option-text">{option.text}</span>
  if option.id == card.details.fallback {
    <span class="badge hi-vis">
      if card.built is none { "Fallback" } else { "Fallback, built" }
    </span>
  }
}
