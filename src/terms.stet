// The lengths of time that each planning office sets for itself.
import settings

const day = 24h

pub data Terms { comment_period: Duration, approval_term: Duration }

pub fn from_settings() -> Terms {
  Terms {
    comment_period: read("COMMENT_PERIOD", usual: day * 21),
    approval_term: read("APPROVAL_TERM", usual: day * 1_095),
  }
}

// With no lower limit, a period could close at the moment that it opened.
fn read(name: Literal, usual: Duration) -> Duration {
  length = settings.duration(name) else usual
  if not (1s <= length <= day * 3_650) { fail settings.invalid(name, "must be from 1s to 3650d") }
  length
}

pub fn current() -> Terms { settings.Given<Terms>.get() }
