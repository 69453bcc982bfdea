// The screen where the crew asks a question.
import drafts
import editing { Draft }
import router
import widgets/dialog
import ../../share/details { min_options }
import ../../src/account
import ../../src/questions { NewQuestion }
import ../../src/shops { Shop }
import ./layout { Shell }
import ./question_fields { QuestionFields }

view AskScreen(shop: Text = "") at "/ask" in Shell {
  live me = await Server.account.me()
  live all_shops = await Server.shops.list()
  live open_shops = @all_shops.filter(it => not it.setup.is_handed_over)

  <title>"Ask a question"</title>
  <hgroup>
    <h1>"Ask a question"</h1>
    <p>
      "Give the designer a few options, and say which you'll build if there's no answer in time."
    </p>
  </hgroup>
  if not @me.may_ask {
    <p class="empty">"Only the crew can ask a question."</p>
  } else if @open_shops.is_empty() {
    <p class="empty">"None of your stores takes questions. Ask your manager to add you to one."</p>
  } else {
    <AskForm open_shops={@open_shops} suggested={shop}/>
  }
}

view AskForm(open_shops: [Shop], suggested: Str) {
  // If this followed the list, a manager's change could move a half-written question to another
  // store.
  var first_choice = if suggested == "" and open_shops is [only] {
    only.id
  } else {
    Text(suggested)
  }

  // The store is part of the draft, so what's kept of a question can't come back under another.
  var draft = Draft<NewQuestion>.blank().preset((edit new) => {
    new.shop_id.set(@first_choice)
    for id in 0..min_options { new.details.options.add().id.set(id) }

    // No option has this id, so whoever forgets the fallback gets the message that explains it.
    new.details.fallback.set(-1)
  })

  <form
    class="form-column"
    edits={edit @draft}
    key={1}
    on.submit={
      id = await Server.questions.ask(form)
      form.reset()
      router.push("/questions/{id}")
    }
  >
    <drafts.Autosave name="question"/>
    <div>
      <label>
        "Store"
        <select required value={edit @draft.shop_id}>
          <option value="">"Choose a store"</option>
          for shop in open_shops { <option value={shop.id}>{shop.setup.name}</option> }
        </select>
      </label>
    </div>
    <QuestionFields draft={edit @draft.details}/>
    <small class="muted">"You can add photos next."</small>
    <footer>
      <button
        type="button"
        on.click={
          if await dialog.confirm(
            "Discard this question?",
            accept: "Discard it",
            is_destructive: true,
          ) {
            form.reset()
          }
        }
      >
        "Discard question"
      </button>
      <button class="primary">"Send to the designer"</button>
    </footer>
  </form>
}
