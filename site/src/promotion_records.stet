// A promotion's two records, side by side, with the buttons that revise them.
import ../../share/terms { Terms }
import ../../src/revisions { Revision }
import ../../src/versions { Versions }
import ./revision_dialogs { AdvertDialog, SettingsDialog }
import ./version_list { VersionList }
import ./wording

pub view AdvertRecord(code: Text, versions: Versions, is_lead: Bool) {
  var revising: Revision? = none

  <section class="advert-record">
    <header>
      <h2>"As advertised"</h2>
      if is_lead {
        <button class="small" on.click={@revising = :change_from(versions.today)}>
          "Record a new advert"
        </button>
      }
    </header>
    <VersionList
      what="advert"
      versions={versions.adverts}
      may_correct={is_lead}
      on.correct={@revising = :correction_of(value)}
    >
      view describe(advert) {
        "{wording.offer(advert.offer)} · {wording.summary(advert.terms)}"
      }
    </VersionList>
  </section>
  if @revising is some(revision) {
    <AdvertDialog
      code={code}
      opened_as={revision}
      versions={versions.adverts}
      on.close={@revising = none}
    />
  }
}

pub view SettingsRecord(code: Text, versions: Versions, advertised: Terms, is_lead: Bool) {
  var revising: Revision? = none

  <section class="settings-record">
    <header>
      <h2>"As set up"</h2>
      if is_lead {
        <button class="small primary" on.click={@revising = :change_from(versions.today)}>
          "Record new settings"
        </button>
      }
    </header>
    <VersionList
      what="settings"
      versions={versions.settings}
      may_correct={is_lead}
      on.correct={@revising = :correction_of(value)}
    >
      view describe(settings) { "{wording.summary(settings)}" }
    </VersionList>
  </section>
  if @revising is some(revision) {
    <SettingsDialog
      code={code}
      opened_as={revision}
      versions={versions.settings}
      advertised={advertised}
      on.close={@revising = none}
    />
  }
}
