// One entry in a list of what has happened to a complaint. The list is an <ol class="timeline">.
import widgets/relative_time { RelativeTime }

pub view TimelineEntry(heading: Str, at: Moment, message: Str = "", ...li) {
  <li ...>
    <strong>{heading}</strong>
    <small><RelativeTime at={at} is_past={true}/></small>
    if not message.is_blank() { <p>{message}</p> }
  </li>
}
