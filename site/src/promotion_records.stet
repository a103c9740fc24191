// A promotion's two records, side by side, with the buttons that revise them.
import time { Date }
import ../../share/terms { Terms }
import ../../src/revisions { Revision }
import ../../src/versions { ListedVersion, Versions }
import ./revision_dialogs { AdvertDialog, SettingsDialog }
import ./version_list { VersionList }
import ./wording

table Side | heading: Str    | button: Str {
  advert   | "As advertised" | "Record a new advert"
  settings | "As set up"     | "Record new settings"
}

pub view PromotionRecords(code: Text, versions: Versions, advertised: Terms, is_lead: Bool) {
  var advert_revision: Revision? = none
  var settings_revision: Revision? = none

  <div class="columns">
    <RecordSection
      side={Side.advert}
      versions={versions.adverts}
      today={versions.today}
      is_lead={is_lead}
      on.revise={@advert_revision = value}
    >
      view describe(advert) {
        "{wording.offer(advert.offer)} · {wording.summary(advert.terms)}"
      }
    </RecordSection>
    if @advert_revision is some(revision) {
      <AdvertDialog
        code={code}
        opened_as={revision}
        versions={versions.adverts}
        on.close={@advert_revision = none}
      />
    }
    <RecordSection
      side={Side.settings}
      versions={versions.settings}
      today={versions.today}
      is_lead={is_lead}
      on.revise={@settings_revision = value}
    >
      view describe(settings) { "{wording.summary(settings)}" }
    </RecordSection>
    if @settings_revision is some(revision) {
      <SettingsDialog
        code={code}
        opened_as={revision}
        versions={versions.settings}
        advertised={advertised}
        on.close={@settings_revision = none}
      />
    }
  </div>
}

view RecordSection<T: Owned + Copy>(
  side: Side,
  versions: [ListedVersion<T>],
  today: Date,
  is_lead: Bool,
  describe: view(T),
  on.revise: Revision,
) {
  <section class="{side.name}-record">
    <header>
      <h2>{side.heading}</h2>
      if is_lead {
        <button
          class="small"
          class.primary={side is :settings}
          on.click={on.revise(:change_from(today))}
        >
          {side.button}
        </button>
      }
    </header>
    <VersionList
      what={side.name}
      versions={versions}
      describe={describe}
      may_correct={is_lead}
      on.correct={on.revise(:correction_of(value))}
    />
  </section>
}
