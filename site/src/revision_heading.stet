// The top of a revision's form. A change also asks for its date, which the rest of the form
// follows.
import time { Date }
import ../../src/revisions { Revision }
import ../../src/versions { ListedVersion }
import ./entries { Entries }
import ./version_list { since_text }

// What a revision replaces, and so what its form begins from. In `versions` the one that begins
// last comes first, and one that takes another's place comes before it.
pub fn replaced<T: Owned + Copy>(versions: [ListedVersion<T>], revision: Revision) -> T {
  found = match revision {
    :change_from(day) => versions.first_where(version => (version.since else day) <= day)
    :correction_of(since) => versions.first_where(version => version.since == since)
  }

  found?.value else panic("the first version covers all earlier dates, and none is ever removed")
}

// `draft` is the form's draft of a T, and `fill` gives a version's values to the fields of it that
// weren't entered.
pub view RevisionHeading<T: Owned + Copy, D: Owned + Copy>(
  what: Str,
  versions: [ListedVersion<T>],
  edit revision: Revision,
  edit draft: D,
  entered: Entries,
  fill: fn(edit D, T, Entries),
  children: view(),
) {
  action set_date(day: Date) {
    queue if running

    var kept = @draft
    @revision = :change_from(day)
    await next_draw()  // The form now merges in that date's version, which may undo an entry.
    fill(edit kept, replaced(versions, @revision), entered)
    @draft = kept
  }

  match @revision {
    :change_from(day) => {
      <hgroup><h2>"Record a change to the {what}"</h2><p>children()</p></hgroup>
      <div class="field-row">
        <label>
          "In force from"
          <input type="date" required value={day} on.change={set_date(value)}/>
        </label>
      </div>
    }
    :correction_of(since) => {
      <hgroup>
        <h2>"Correct our record of the {what}"</h2>
        <p>"{since_text(since)}. " children()</p>
      </hgroup>
    }
  }
}
