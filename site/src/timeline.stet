// One entry in a list of what has happened to a complaint. The list is an <ol class="timeline">.
import widgets/relative_time { RelativeTime }
import ./typed { Typed }

// The name in `by` comes before the heading.
pub view TimelineEntry(heading: Str, at: Moment, by: Str? = none, message: Str = "", ...li) {
  <li ...>
    <strong>
      if by is some(name) { <Typed text={name}/>" " }
      {heading}
    </strong>
    <small><RelativeTime at={at} is_past={true}/></small>
    if not message.is_blank() { <p>{message}</p> }
  </li>
}
