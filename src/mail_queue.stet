// The mail that changes leave to be sent. A job has only ids, so that each try can tell how things
// stand by then.
import json { Json }
import server/jobs

pub data Errand { district_id: Text, user_id: Text, reason: Reason }

// A chase goes by the start of its wait, so that it ends with that wait.
pub type Reason = notice(number: Int) | chase(since: Moment)

pub Errand is Json { is_saved = true }
pub Reason is Json

// A job's owner is the person that it's for.
pub data Mails {}

pub Mails is jobs.Queue {
  name = "mails"
  Value = Errand
}
