// The questions, send-backs and photo that the tests share.
import calls
import ../../share/details { Details, Option }
import ../../share/objection { Objection }
import ../photos { Picture }
import ../question { Answer, Question, Stamp }
import ./times { tonight, tuesday_night }

// The ids aren't the options' positions, and the fallback isn't the first, so that code which mixes
// those up gets a different answer.
pub const notch = 30
pub const shift = 10
pub const box_in = 20

pub fn pipe_details(deadline: Moment) -> Details {
  Details {
    title: "A pipe is in the way",
    options: [
      Option { id: notch, text: "Notch the panel" },
      Option { id: shift, text: "Shift the bay" },
      Option { id: box_in, text: "Box it in" },
    ],
    fallback: shift,
    deadline,
    undo_hours: 6.5,
  }
}

// The pipe question, with its first and last options reworded.
pub fn offering(first: Str, last: Str, deadline: Moment) -> Details {
  options: List<Option> = [
    Option { id: notch, text: first },
    Option { id: shift, text: "Shift the bay" },
    Option { id: box_in, text: last },
  ]
  Details { ..pipe_details(deadline), options }
}

// This is the deadline in the tests that need no server.
pub const due = Moment.epoch() + 10h

pub fn pipe_question() -> Question {
  Question { number: 1, details: pipe_details(due), asked: Stamp { by: "fay", at: Moment.epoch() } }
}

pub fn answer_of(choice: Int) -> Answer {
  Answer { stamp: Stamp { by: "dana", at: due + 1h }, choice }
}

pub const oak = 1
pub const ash = 2

pub fn which_trim(
  woods: [Str] = ["Oak", "Ash"],
  title: Str = "Which trim?",
  deadline: Moment = tonight,
) -> Details {
  options = List.filled_by(woods.size, i => Option { id: i + 1, text: woods[i] })
  Details { title, options, fallback: oak, deadline, undo_hours: 6 }
}

pub const steel = Objection { note: "Neither is fire rated", option: "Painted steel" }
pub const gap = Objection { note: "How wide is the gap?", deadline: tuesday_night }

// A file's first bytes are all that the server goes by.
pub fn picture(contents: Str = "GIF89a, and then a pipe") -> Picture {
  calls.Upload {
    client_file_name: "pipe.gif",
    client_content_type: "image/gif",
    bytes: contents.bytes,
  }
}
