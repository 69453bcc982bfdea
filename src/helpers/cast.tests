// The people and the store that the scenes share.
import calls { Edit, ExportCall }
import server/scenarios { TestClient }
import ../../share/details { Details, Terms, UndoHours }
import ../../share/objection { Note, Objection }
import ../../share/roles { Role }
import ../account { signed_in }
import ../card { Card }
import ../decisions
import ../history { Entry }
import ../people { id_of, invited }
import ../questions { NewQuestion }
import ../send_backs
import ../shops { Setup }
import ../upkeep
import ./samples { pipe_details }
import ./times { soon }

// Fay is a fitter, Frank is the foreman and Dana is the designer.
pub data Team {
  shop_id: Text,
  manager: TestClient,
  fay: TestClient,
  frank: TestClient,
  dana: TestClient,
}

// Sets up the store that most scenes take place in.
pub fn high_street() -> Team {
  (fay, fay_id) = invited("fay", :fitter)
  (frank, frank_id) = invited("frank", :foreman)
  (dana, dana_id) = invited("dana", :designer)
  manager = signed_in("admin")
  setup = Setup { name: "High Street", team: [fay_id, frank_id, dana_id] }
  Team { shop_id: manager.send(Server.shops.add(setup)), manager, fay, frank, dana }
}

pub fn Team.change_shop(self, make_edit: fn(edit Setup)) {
  was = @manager.send(Server.shops.one(@shop_id)).setup
  var changed = copy was
  make_edit(edit changed)
  _ = @manager.send(Server.shops.update(@shop_id, Edit.of(was, changed)))
}

// Invites one more person, and puts them on the team.
pub fn Team.hire(self, name: Str, role: Role) -> TestClient {
  (person, id) = invited(name, role)
  @change_shop(setup => setup.team.push(id))
  person
}

// What a manager can make of a store, as its team sees it.
pub type Standing = open | handed_over | given_to_others

pub fn Team.set_standing(self, standing: Standing) {
  ids = ["fay", "frank", "dana"].map(name => id_of(@manager, name))
  @change_shop(setup => {
    setup.is_handed_over = standing is :handed_over
    setup.team = if standing is :given_to_others { [] } else { copy ids }
  })
}

// Has Fay ask a question, and returns its id.
pub fn Team.ask(self, details: Details = pipe_details(soon)) -> Text { @fay.send(@asking(details)) }

pub fn Team.asking(self, details: Details) -> ExportCall<Text> {
  Server.questions.ask(NewQuestion { shop_id: @shop_id, details })
}

pub fn Team.ask_about(self, title: Str, undo_hours: UndoHours, deadline: Moment = soon) -> Text {
  @ask(Details { ..pipe_details(deadline), title, undo_hours })
}

pub fn Team.card(self, id: Str) -> Card { @manager.send(Server.questions.one(id)) }

pub fn Team.history(self, id: Str) -> List<Entry> { @dana.send(Server.history.entries(id)) }

pub fn Team.terms(self, id: Str) -> Terms {
  Card { details, built, edit_count, message_count, .. } = @card(id)
  Terms { details, is_built: built is not none, edit_count, message_count }
}

// These make the calls that a page would, if it showed the question as it is now.
pub fn Team.answering(self, id: Str, choice: Int) -> ExportCall<()> {
  Server.decisions.answer(id, @terms(id), choice, "")
}

pub fn Team.going_ahead(self, id: Str, reason: Note? = none) -> ExportCall<()> {
  Server.decisions.go_ahead(id, @terms(id), reason)
}

pub fn Team.sending_back(self, id: Str, objection: Objection) -> ExportCall<()> {
  Server.send_backs.send(id, @terms(id), objection)
}

pub fn Team.replying(self, id: Str, text: Note, grants_time: Bool = false) -> ExportCall<()> {
  Server.send_backs.reply(id, @terms(id), text, grants_time)
}

pub fn Team.accepting(self, id: Str) -> ExportCall<()> { Server.send_backs.accept(id, @terms(id)) }

// Has Frank go ahead, and then Dana answer.
pub fn Team.answer_late(self, id: Str, choice: Int) {
  @frank.send(@going_ahead(id))
  @dana.send(@answering(id, choice))
}

pub fn Team.revise(self, id: Str, details: Details) {
  _ = @fay.send(Server.upkeep.revise(id, Edit.of(@card(id).details, details)))
}

// The same people at a second store.
pub fn Team.at_quayside(self) -> Team {
  setup = Setup { ..@manager.send(Server.shops.one(@shop_id)).setup, name: "Quayside" }
  Team { ..self, shop_id: @manager.send(Server.shops.add(setup)) }
}
