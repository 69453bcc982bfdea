// Data folders that earlier releases wrote, with the usual team at High Street. They were saved
// from scenes, and can't be made again by this build, so keep them.
import server/scenarios { wait }
import ../account { signed_in }
import ../desk
import ../main { play_on }
import ./cast { Team }

pub data OldFolder { journal: [u8], spare_journal: [u8], journal_end: [u8] }

// This is also from before stores' names were compared, and has a second High Street in Leeds with
// no team. Fay asked the pipe question with 6 hours to undo, due in a week, and Frank edited it at
// 9:02.
pub const before_edit_history = OldFolder {
  journal: first_0,
  spare_journal: first_1,
  journal_end: first_end,
}

const first_0: [u8] = embed "../old_data/before_edit_history/state.0"
const first_1: [u8] = embed "../old_data/before_edit_history/state.1"
const first_end: [u8] = embed "../old_data/before_edit_history/state.end"

// Fay asked "Which trim?", which is due on Monday, March 8 at 22:00. The pipe question was edited,
// built, and then answered with another option.
pub const before_send_backs = OldFolder {
  journal: second_0,
  spare_journal: second_1,
  journal_end: second_end,
}

const second_0: [u8] = embed "../old_data/before_send_backs/state.0"
const second_1: [u8] = embed "../old_data/before_send_backs/state.1"
const second_end: [u8] = embed "../old_data/before_send_backs/state.end"

// The scene is given the team, and the id of the question that's still undecided.
pub fn play_on_old_data(folder: OldFolder, scene: fn(Team, Str)) {
  files: [(Str, [u8])] = [
    ("data/state.0", folder.journal),
    ("data/state.1", folder.spare_journal),
    ("data/state.end", folder.journal_end),
  ]

  play_on(files, () => {
    wait(48h)  // Every scene numbers its calls alike, so let the server forget the old scene's.
    (manager, fay) = (signed_in("admin"), signed_in("fay"))
    card = copy (fay.send(Server.desk.open_questions()).last() else panic("one is open"))
    (frank, dana) = (signed_in("frank"), signed_in("dana"))
    scene(Team { shop_id: card.shop_id, manager, fay, frank, dana }, card.id)
  })
}
