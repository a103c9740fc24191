// Filters for links to the desk, as queue.stet reads them.
import ../../share/checking { Condition }

// Narrows the desk to the owed complaints that this setting refused.
pub fn refused_by(code: Str, condition: Condition) -> Text {
  "code:{code},verdict:wrong_settings,reasons:{condition.id()}"
}
