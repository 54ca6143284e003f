// Helpers that read the mail which the server has sent.
import server/scenarios { Checkpoint, OutgoingCall, becomes_true, last_as_reply, wait }

pub fn mails_to(name: Str, since: Checkpoint) -> List<OutgoingCall> {
  since.outgoing_calls("MAIL {name}@example.com")
}

pub fn subjects(name: Str, since: Checkpoint) -> List<Text> {
  mails_to(name, since).map(sent => sent.header("subject"))
}

// Waits for the one mail that they should get, and returns its paragraphs, each as its lines.
pub fn only_mail(name: Str, since: Checkpoint) -> List<List<Text>> {
  wait(2s)
  [sent] = mails_to(name, since) else panic("{name} got {mails_to(name, since).size} mails")
  text = sent.body.replace("\r", "")
  text.split_text("\n\n").list().map(part => part.lines().map(line => Text(line)))
}

// Returns the code at the end of the link that the newest mail to them starts with.
pub fn mailed_code(name: Str, since: Checkpoint) -> Text {
  to_them: Text = "MAIL {name.lower_ascii()}@example.com"
  expect becomes_true(20s, () => not since.outgoing_calls(to_them).is_empty())
  line = copy last_as_reply(since.outgoing_calls(to_them)).body.lines()[0]
  Text(line.cut('#').1 else panic("that isn't a link"))
}
