// The dialogs in which a lead changes or corrects an advert or the settings. Stet needs each form
// to declare its own draft, of a known type, so what they do with a date is in RevisionHeading.
import editing { Draft }
import widgets/dialog
import widgets/toasts
import ../../share/advert { Advert }
import ../../share/checking
import ../../share/terms { Terms }
import ../../src/revisions { Revision }
import ../../src/versions { ListedVersion }
import ./entries
import ./entries { Entries }
import ./revision_heading { replaced, RevisionHeading }
import ./terms_fields { OfferFields, TermsFields }

pub view AdvertDialog(
  code: Text,
  opened_as: Revision,
  versions: [ListedVersion<Advert>],
  on.close,
) {
  var revision = opened_as
  var draft = Draft.of(replaced(versions, @revision))
  var entered = Entries {}

  <dialog.AlertDialog class="revision" aria-label="Revise the advert" on.close={on.close()}>
    <form
      edits={edit @draft}
      key={code}
      on.submit={
        await Server.revisions.revise_advert(code, @revision, form)
        toasts.show("The advert has been updated.", kind: :success)
        await on.close()
      }
    >
      <RevisionHeading
        what="advert"
        versions={versions}
        revision={edit @revision}
        draft={edit @draft}
        entered={@entered}
        fill={entries.fill_advert}
      >
        "Complaints about these dates are checked again. One that becomes owed stays owed, and a waiting shopper is mailed if their amount changes."
        if @revision is :change_from(_) {
          " Unless this is recorded ahead, the advert that it replaces counts on that day too. To mend a mistake, use Correct."
        }
      </RevisionHeading>
      <OfferFields offer={edit @draft.offer} on.enter={@entered.offer.add(value)}/>
      <TermsFields
        side="Advertised"
        terms={edit @draft.terms}
        on.enter={@entered.terms.add(value)}
      />
      <footer>
        <button type="button" on.click={on.close()}>"Cancel"</button>
        <button class="primary">"Save advert"</button>
      </footer>
    </form>
  </dialog.AlertDialog>
}

pub view SettingsDialog(
  code: Text,
  opened_as: Revision,
  versions: [ListedVersion<Terms>],
  advertised: Terms,
  on.close,
) {
  var revision = opened_as
  var draft = Draft.of(replaced(versions, @revision))
  var entered = Entries {}

  <dialog.AlertDialog class="revision" aria-label="Revise the settings" on.close={on.close()}>
    <form
      edits={edit @draft}
      key={code}
      on.submit={
        await Server.revisions.revise_settings(code, @revision, form)
        toasts.show("The settings have been updated.", kind: :success)
        await on.close()
      }
    >
      <RevisionHeading
        what="settings"
        versions={versions}
        revision={edit @revision}
        draft={edit @draft}
        entered={@entered}
        fill={entries.fill_terms}
      >
        "This doesn't change the checkout itself. Earlier complaints keep their findings."
      </RevisionHeading>
      <TermsFields side="Set up" terms={edit @draft} on.enter={@entered.terms.add(value)}/>
      <footer>
        <button
          type="button"
          on.click={
            @draft.set(advertised)
            @entered.terms = Set.of(checking.all_conditions())
          }
        >
          "Copy from the advert"
        </button>
        <button type="button" class="end" on.click={on.close()}>"Cancel"</button>
        <button class="primary">"Save settings"</button>
      </footer>
    </form>
  </dialog.AlertDialog>
}
