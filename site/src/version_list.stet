// The versions of an advert or of the settings, with the latest first.
import icons { Icon }
import locale
import time { Date }
import ../../src/versions { ListedVersion, Validity }
import ./typed { Typed }

pub view VersionList<T: Owned + Copy>(
  what: Str,
  versions: [ListedVersion<T>],
  describe: view(T),
  may_correct: Bool,
  on.correct: Date?,
) {
  <ul class="list versions">
    for version in versions {
      <li class.corrected={version.validity is :corrected}>
        <div>
          <div class="row">
            <strong>{since_text(version.since)}</strong><ValidityBadge validity={version.validity}/>
          </div>
          <p>describe(version.value)</p>
          <small>
            "Recorded by "<Typed text={version.author}/>", {locale.date_time(version.recorded_at)}"
          </small>
        </div>
        if may_correct and version.validity is :scheduled | :current | :past {
          <button
            class="small"
            aria-label="Correct {what}: {since_text(version.since)}"
            on.click={on.correct(version.since)}
          >
            <Icon name={icons.pencil}/>
            "Correct"
          </button>
        }
      </li>
    }
  </ul>
}

pub fn since_text(since: Date?) -> Text {
  since.map(day => "From {locale.date(day)}") else "From the beginning"
}

view ValidityBadge(validity: Validity) {
  match validity {
    :scheduled => <span class="badge">"Scheduled"</span>
    :current => <span class="badge primary">"In force"</span>
    :past => {}
    :changed_again => <span class="badge">"Changed again that day"</span>
    :corrected => <span class="badge">"Corrected"</span>
  }
}
