// The screen where the crew corrects a question, or gives the designer more time.
import drafts
import editing { Draft }
import router
import ../../src/card { Card }
import ../../src/questions
import ../../src/upkeep
import ./crew_actions { can_edit }
import ./layout { Shell }
import ./outcome { Outcome }
import ./parts { has_open_send_back, reference }
import ./question_fields { QuestionFields }

view EditScreen(id: Text) at "/questions/{id}/edit" in Shell {
  live card = await Server.questions.one(id)

  <title>"Edit Q{@card.number}"</title>
  <hgroup><h1>"Edit the question"</h1><p>{reference(@card)}</p></hgroup>
  if can_edit(@card) {
    <EditForm card={@card}/>
  } else {
    <Outcome card={@card}/>
    <p>
      if has_open_send_back(@card) {
        "This question has been sent back, and can't be edited until the crew replies. "
      } else {
        "You can't edit this question. "
      }
      <a href="/questions/{id}">"Go back to it"</a>
    </p>
  }
}

view EditForm(card: Card) {
  var draft = Draft.of(card.details)

  <form
    class="form-column"
    edits={edit @draft}
    key={card.id}
    on.submit={
      await Server.upkeep.revise(card.id, form)
      router.push("/questions/{card.id}")
    }
  >
    <drafts.Autosave name="edit"/>
    <QuestionFields draft={edit @draft}/>
    <footer>
      <button
        type="button"
        on.click={
          form.reset()
          router.push("/questions/{card.id}")
        }
      >
        "Cancel"
      </button>
      <button class="primary">"Save"</button>
    </footer>
  </form>
}
