// Reads the mail that the server has sent since a checkpoint.
import server/scenarios { Checkpoint, becomes_true, last_as_reply, wait }

pub fn mail_to(name: Str, since: Checkpoint) -> List<Text> {
  since.outgoing_calls("MAIL {name}@example.com").map(call => copy call.body)
}

pub fn subjects_to(name: Str, since: Checkpoint) -> List<Text> {
  since.outgoing_calls("MAIL {name}@example.com").map(call => call.header("subject")).sorted()
}

// Who has been mailed since then, once for each mail.
pub fn mailed(since: Checkpoint) -> List<Text> {
  wait(10s)
  names: List<Text> = ["admin", "dana", "dirk", "fay", "fin", "flo", "frank"]
  names.flat_map(name => mail_to(name, since).map(_ => copy name))
}

// Returns the code in the newest mail to them, which starts with that or with a link that ends in
// it.
pub fn mailed_code(name: Str, since: Checkpoint) -> Text {
  to_them: Text = "MAIL {name.lower_ascii()}@example.com"
  expect becomes_true(20s, () => not since.outgoing_calls(to_them).is_empty())
  line = copy last_as_reply(since.outgoing_calls(to_them)).body.lines()[0]
  Text(line.cut('#').1 else line)
}
