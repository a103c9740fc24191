// The dialogs in which a lead changes or corrects an advert or the settings.
import editing { Draft }
import time { Date }
import widgets/dialog
import widgets/toasts
import ../../share/advert { Advert }
import ../../share/checking
import ../../share/terms { Terms }
import ../../src/revisions { Revision }
import ../../src/versions { ListedVersion }
import ./entries
import ./entries { Entries }
import ./terms_fields { OfferFields, TermsFields }
import ./version_list { since_text }

// What a revision replaces, and so what its form begins from. In `versions` the one that begins
// last comes first, and one that takes another's place comes before it.
fn replaced<T: Owned + Copy>(versions: [ListedVersion<T>], revision: Revision) -> T {
  found = match revision {
    :change_from(day) => versions.first_where(version => (version.since else day) <= day)
    :correction_of(since) => versions.first_where(version => version.since == since)
  }

  found?.value else panic("the first version covers all earlier dates, and none is ever removed")
}

pub view AdvertDialog(
  code: Text,
  opened_as: Revision,
  versions: [ListedVersion<Advert>],
  on.close,
) {
  var revision = opened_as
  var draft = Draft.of(replaced(versions, @revision))
  var entered = Entries {}

  action set_date(day: Date) {
    queue if running

    var kept = @draft
    @revision = :change_from(day)
    await next_draw()  // The form now merges in that date's version, which may undo an entry.
    entries.fill_advert(edit kept, replaced(versions, @revision), @entered)
    @draft = kept
  }

  <dialog.AlertDialog class="revision" aria-label="Revise the advert" on.close={on.close()}>
    <form
      edits={edit @draft}
      key={code}
      on.submit={
        await Server.revisions.revise_advert(code, @revision, form)
        toasts.show("The advert has been updated.", kind: :success)
        await on.close()
      }
    >
      <Heading what="advert" revision={@revision} on.date={set_date(value)}>
        "Complaints about these dates are checked again. One that becomes owed stays owed, and a waiting shopper is mailed if their amount changes."
        if @revision is :change_from(_) {
          " Unless this is recorded ahead, the advert that it replaces counts on that day too. To mend a mistake, use Correct."
        }
      </Heading>
      <OfferFields offer={edit @draft.offer} on.enter={@entered.offer.add(value)}/>
      <TermsFields side="Advertised" terms={edit @draft.terms} on.enter={@entered.terms.add(value)}/>
      <footer>
        <button type="button" on.click={on.close()}>"Cancel"</button>
        <button class="primary">"Save advert"</button>
      </footer>
    </form>
  </dialog.AlertDialog>
}

pub view SettingsDialog(
  code: Text,
  opened_as: Revision,
  versions: [ListedVersion<Terms>],
  advertised: Terms,
  on.close,
) {
  var revision = opened_as
  var draft = Draft.of(replaced(versions, @revision))
  var entered = Entries {}

  action set_date(day: Date) {
    queue if running

    var kept = @draft
    @revision = :change_from(day)
    await next_draw()  // The form now merges in that date's version, which may undo an entry.
    entries.fill_terms(edit kept, replaced(versions, @revision), @entered)
    @draft = kept
  }

  <dialog.AlertDialog class="revision" aria-label="Revise the settings" on.close={on.close()}>
    <form
      edits={edit @draft}
      key={code}
      on.submit={
        await Server.revisions.revise_settings(code, @revision, form)
        toasts.show("The settings have been updated.", kind: :success)
        await on.close()
      }
    >
      <Heading what="settings" revision={@revision} on.date={set_date(value)}>
        "This doesn't change the checkout itself. Earlier complaints keep their findings."
      </Heading>
      <TermsFields side="Set up" terms={edit @draft} on.enter={@entered.terms.add(value)}/>
      <footer>
        <button
          type="button"
          on.click={
            @draft.set(advertised)
            @entered.terms = Set.of(checking.all_conditions())
          }
        >
          "Copy from the advert"
        </button>
        <button type="button" class="end" on.click={on.close()}>"Cancel"</button>
        <button class="primary">"Save settings"</button>
      </footer>
    </form>
  </dialog.AlertDialog>
}

// A change also asks for its date.
view Heading(what: Str, revision: Revision, children: view(), on.date: Date) {
  match revision {
    :change_from(day) => {
      <hgroup><h2>"Record a change to the {what}"</h2><p>children()</p></hgroup>
      <div class="field-row">
        <label>
          "In force from"
          <input type="date" required value={day} on.change={on.date(value)}/>
        </label>
      </div>
    }
    :correction_of(since) => {
      <hgroup>
        <h2>"Correct our record of the {what}"</h2>
        <p>"{since_text(since)}. " children()</p>
      </hgroup>
    }
  }
}
