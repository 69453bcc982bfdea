// The manager's form for adding a store, or editing one and its team.
import editing { Draft }
import text_search
import widgets/combobox
import widgets/dialog
import ../../src/people { Person }
import ../../src/shops { Setup, Shop }
import ./layout { Field }
import ./parts { InvitedBadge }

// `shop` is none for a new one.
pub view ShopDialog(shop: Shop?, on.close) {
  var draft = Draft.of(copy shop?.setup)
  live title = if shop is none { "New store" } else { "Edit the store" }

  <dialog.Dialog aria-label={@title} on.close={on.close()}>
    <form
      edits={edit @draft}
      key={shop?.id else ""}
      on.submit={
        if shop is some(saved) {
          await Server.shops.update(saved.id, form)
        } else {
          _ = await Server.shops.add(form)
        }

        on.close()
      }
    >
      <h2>{@title}</h2>
      <Field label="Name" value={edit @draft.name} required autofocus/>
      <Field label="Address" value={edit @draft.address}/>
      <TeamPicker team={edit @draft.team}/>
      if shop is not none {
        <label>
          <input type="checkbox" checked={edit @draft.is_handed_over}/>
          "Handed over, so it takes no new questions"
        </label>
      }
      <footer>
        <button type="button" on.click={on.close()}>"Cancel"</button>
        <button class="primary">"Save"</button>
      </footer>
    </form>
  </dialog.Dialog>
}

view TeamPicker(edit team: Draft<List<Text>>) {
  var search = ""
  live everyone = Server.people.list()
  live known = @everyone else []
  live chosen = (@team.value() else []).map(id => option_for(@known, id))
  live offered = @known
    .filter(person => not person.is_disabled and person.role is not :manager)
    .map(person => option_for(@known, person.id))
    .filter(option => text_search.contains(option.label, @search))

  <div class="stack" style.gap="0.375rem">
    <label for="team">"Team"</label>
    <combobox.MultiSelect
      id="team"
      placeholder="Add someone"
      form-part={edit @team}
      chosen={@chosen}
      options={@offered}
      on.search={@search = value}
      on.change={@team.set(value.map(option => option.value))}
    >
      view chip(option) { <Teammate everyone={@known} option={option}/> }

      // Anyone can join under any name, so only the address shows who this really is.
      view row(option) {
        <span>
          <Teammate everyone={@known} option={option}/><br/>
          <small class="muted">
            {@known.first_where(person => person.id == option.value)?.email else ""}
          </small>
        </span>
      }
    </combobox.MultiSelect>
  </div>
}

view Teammate(everyone: [Person], option: combobox.Option) {
  {option.label}
  if everyone.any(it => it.id == option.value and it.is_invited) { " " <InvitedBadge/> }
}

fn option_for(everyone: [Person], id: Str) -> combobox.Option {
  person = everyone.first_where(it => it.id == id)
  combobox.Option { value: id, label: person.map(it => "{it.name} ({it.role.name})") else "…" }
}
