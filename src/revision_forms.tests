// A promotion's screen, and the forms in which a lead revises its advert and its settings.
import test_tabs { BrowserTab, css }
import time { Date }
import server/scenarios { TestClient, wait }
import ../share/advert { Advert, Offer }
import ../share/terms { Goods, Terms }
import ./account { joined, signed_in }
import ./fixtures {
  add_promotion, day, is_owed, lead_with_save20, report, revise_advert, revise_settings, save20,
  set_up, table_rows,
}
import ./main { play }
import ./people { invited }
import ./promotions
import ./reports
import ./revisions { Revision }
import ./versions
import ./versions { ListedVersion }

// ## Changing and correcting

test "a lead fixes the settings, and the old ones stay on record" with scenarios, test_tabs {
  play(() => {
    tab = lead_with_save20(settings: set_up(also_excluding: :shoes)).open_tab("/promotions/save20")
    expect tab.count(css(".comparison .badge")) == 2
    tab.click("Record new settings")
    tab.type("In force from", "2027-03-02")
    tab.click("Copy from the advert")
    tab.click("Save settings")
    expect tab.has_text(css("dialog.revision"), "That date hasn't come yet.")
    tab.type("In force from", "2027-02-28")
    tab.click("Save settings")
    expect tab.count(css("dialog.revision")) == 0 and tab.count(css(".comparison .badge")) == 0
    expect tab.texts(css(".settings-record :is(strong, .badge, p)")) == [
      "From Feb 28, 2027",
      "In force",
      "Feb 1, 2027 to Apr 1, 2027 · Spend $40.00 · Excludes electronics",
      "From the beginning",
      "Feb 1, 2027 to Apr 1, 2027 · Spend $50.00 · Excludes shoes, electronics",
    ]
  })
}

test "settings that were changed again the same day aren't listed as a mistake"
    with scenarios, test_tabs {
  play(() => {
    tab = lead_with_save20().open_tab("/promotions/SAVE20")
    for (button, minimum) in [
      ("Record new settings", "60"),
      ("Record new settings", "4"),
      ("Correct settings: From Mar 1, 2027", "40"),
    ] {
      tab.click(button)
      tab.type("Set up minimum spend", minimum)
      tab.click("Save settings")
    }

    expect tab.texts(css(".settings-record .badge"))
      == ["In force", "Corrected", "Changed again that day"]
  })
}

test "a lead schedules a new advert, and then corrects the first" with scenarios, test_tabs {
  play(() => {
    tab = lead_with_save20().open_tab("/promotions/SAVE20")
    tab.click("Record a new advert")
    tab.type("In force from", "2027-03-10")
    tab.type("Percent off", "25")
    tab.click("Save advert")
    tab.click("Correct advert: From the beginning")
    expect tab.value("Percent off") == "20"
    tab.type("Advertised minimum spend", "35")
    tab.click("Save advert")
    expect tab.texts(css(".advert-record .badge")) == ["Scheduled", "In force", "Corrected"]
    expect table_rows(tab)[2] == "Minimum spend | $35.00 | $50.00 | Stricter than advertised"
    tab.click("Correct advert: From the beginning")
    expect tab.value("Advertised minimum spend") == "35.00"
  })
}

test "a change to today's advert doesn't bring a scheduled one forward" with scenarios, test_tabs {
  play(() => {
    (lee, ann) = (lead_with_save20(), joined("ann"))
    revise_advert(lee, :change_from(day("2027-03-10")), save20(), save20(minimum: 10))
    expect not is_owed(ann, report(ann, 15))
    tab = lee.open_tab("/promotions/SAVE20")
    tab.click("Record a new advert")
    tab.click("Advertised to exclude Alcohol")
    tab.click("Save advert")
    shown = ann.send(Server.reports.one(1001))
    expect not shown.is_owed and shown.advert.terms.excluded.has(:alcohol)
  })
}

test "each form begins from its own record, whatever was typed in one that was cancelled"
    with scenarios, test_tabs {
  play(() => {
    lee = lead_with_save20()
    revise_advert(lee, :change_from(day("2027-02-20")), save20(), save20(minimum: 45))
    tab = lee.open_tab("/promotions/SAVE20")
    tab.click("Record a new advert")
    tab.type("Advertised minimum spend", "30")
    tab.click("Cancel")
    tab.click("Record new settings")
    expect tab.value("Set up minimum spend") == "50.00"
    tab.click("Cancel")

    tab.click("Record a new advert")
    expect tab.value("Advertised minimum spend") == "45.00"
    tab.type("In force from", "2027-02-10")
    expect tab.value("Advertised minimum spend") == "40.00"
    tab.click("Cancel")

    tab.click("Correct advert: From the beginning")
    expect tab.value("Advertised minimum spend") == "40.00"
    expect not tab.is_visible("In force from") and not tab.is_visible("Copy from the advert")
  })
}

test "an agent sees both records, and no way to revise them" with scenarios, test_tabs {
  play(() => {
    _ = lead_with_save20()
    tab = invited("gus", :agent).0.open_tab("/promotions/SAVE20")
    expect tab.count(css(".versions li")) == 2
      and tab.count(css(".advert-record button, .settings-record button")) == 0
  })
}

// ## Two leads at once

test "a lead's open form doesn't undo another lead's fix" with scenarios, test_tabs {
  play(() => {
    wrong = set_up(also_excluding: :shoes)
    (lee, (mo, _)) = (lead_with_save20(settings: wrong), invited("mo", :lead))
    tab = mo.open_tab("/promotions/SAVE20")
    tab.click("Record new settings")
    tab.type("Set up last day", "2027-03-25")
    revise_settings(lee, :change_from(day("2027-03-01")), wrong, save20().terms)
    wait(5s)
    tab.click("Save settings")  // This press is stopped, to show Lee's change.
    tab.click("Save settings")
    expect lee.send(Server.promotions.one("SAVE20")).settings
      == Terms { ..save20().terms, ends: day("2027-03-25") }
  })
}

test "nor does it undo another lead's change while an advert is scheduled"
    with scenarios, test_tabs {
  play(() => {
    (lee, (mo, _)) = (lead_with_save20(), invited("mo", :lead))
    revise_advert(lee, :change_from(day("2027-03-10")), save20(), save20(minimum: 10))
    (first, second) = (lee.open_tab("/promotions/SAVE20"), mo.open_tab("/promotions/SAVE20"))
    for tab in [first, second] { tab.click("Record a new advert") }
    first.type("Advertised last day", "2027-03-25")
    second.type("Percent off", "25")
    first.click("Save advert")
    wait(5s)
    second.click("Save advert")  // This press is stopped, to show Lee's change.
    expect second.count(css("dialog.revision")) == 1
    expect second.value("Advertised last day") == "2027-03-25"
    second.click("Save advert")
    expect lee.send(Server.promotions.one("SAVE20")).advert == Advert {
      offer: :percent_off(25),
      terms: Terms { ..save20().terms, ends: day("2027-03-25") },
    }
  })
}

// ## What a lead has entered, when the date changes

test "a new version begins from the terms of its own date, and keeps what's typed"
    with scenarios, test_tabs {
  (date, minimum) = each(("2027-02-19", "40.00"), ("2027-02-20", "30.00"), ("2027-03-10", "10.00"))
  types_first = each(false, true)
  play(() => {
    lee = lead_with_save20()
    revise_advert(lee, :change_from(day("2027-02-20")), save20(), save20(minimum: 30))
    revise_advert(lee, :change_from(day("2027-03-10")), save20(minimum: 30), save20(minimum: 10))
    tab = lee.open_tab("/promotions/SAVE20")
    tab.click("Record a new advert")
    if types_first { tab.type("Percent off", "25") }
    tab.type("In force from", date)
    if not types_first { tab.type("Percent off", "25") }
    expect tab.value("Advertised minimum spend") == minimum and tab.value("Percent off") == "25"
    tab.click("Save advert")

    // They're asked to look again if the date has changed the fields.
    is_asked = tab.screen().contains("Please check it and try again.")
    expect is_asked == (date != "2027-02-20")
    if is_asked { tab.click("Save advert") }
    saved = lee.send(Server.versions.of("SAVE20")).adverts.first_where(it => it.position == 3)
    expect saved is some(new)
      and new.since == day(date)
      and new.value.offer == :percent_off(25)
      and "{new.value.terms.minimum}" == minimum
  })
}

// SAVE20 is 50% off from February 20, and Lee is recording a new advert.
fn new_advert_after_a_rise() -> BrowserTab {
  lee = lead_with_save20()
  revise_advert(signed_in("admin"), :change_from(day("2027-02-20")), save20(), save20(percent: 50))
  tab = lee.open_tab("/promotions/SAVE20")
  tab.click("Record a new advert")
  tab
}

fn newest_advert(tab: BrowserTab) -> List<Text> {
  tab.texts(css(".advert-record li:first-child :is(strong, p)"))
}

fn from_march_15(percent: Int, minimum: Int) -> List<Text> {
  [
    "From Mar 15, 2027",
    "{percent}% off · Feb 1, 2027 to Apr 1, 2027 · Spend ${minimum}.00 · Excludes electronics",
  ]
}

test "what's typed stays, though the date passes a version that has the same value"
    with scenarios, test_tabs {
  types_first = each(true, false)
  play(() => {
    tab = new_advert_after_a_rise()
    dates = ["2027-02-10", "2027-03-15"]
    if not types_first {
      for date in dates { tab.type("In force from", date) }
    }

    tab.type("Percent off", "20")
    tab.type("Advertised minimum spend", "30")
    if types_first {
      for date in dates {
        tab.type("In force from", date)
        expect tab.value("Percent off") == "20" and tab.value("Advertised minimum spend") == "30"
      }
    }

    tab.click("Save advert")
    expect newest_advert(tab) == from_march_15(20, 30)
  })
}

test "what isn't typed follows the date" with scenarios, test_tabs {
  (field, typed, percent, minimum) =
    each(("Percent off", "20", 20, 40), ("Advertised minimum spend", "30", 50, 30))
  play(() => {
    tab = new_advert_after_a_rise()
    tab.type(field, typed)
    tab.type("In force from", "2027-02-10")
    expect tab.value("Percent off") == "20"
    tab.type("In force from", "2027-03-15")
    expect tab.value("Percent off") == "{percent}"
    tab.click("Save advert")
    expect newest_advert(tab) == from_march_15(percent, minimum)
  })
}

test "what's copied from the advert stays when the date changes" with scenarios, test_tabs {
  play(() => {
    (first, second) = (set_up(minimum: 40, also_excluding: :toys), set_up(also_excluding: :toys))
    lee = lead_with_save20(settings: first)
    revise_settings(signed_in("admin"), :change_from(day("2027-02-20")), first, second)
    tab = lee.open_tab("/promotions/SAVE20")
    tab.click("Record new settings")
    tab.click("Copy from the advert")
    for date in ["2027-02-15", "2027-02-25"] { tab.type("In force from", date) }
    tab.click("Save settings")
    expect tab.texts(css(".settings-record li:first-child :is(strong, p)"))
      == ["From Feb 25, 2027", "Feb 1, 2027 to Apr 1, 2027 · Spend $40.00 · Excludes electronics"]
  })
}

// On its way to February 25, the field reads February 1 and February 2.
test "what's typed stays while a date is typed key by key" with scenarios, test_tabs {
  play(() => {
    tab = new_advert_after_a_rise()
    tab.type("Percent off", "20")
    tab.type("Advertised minimum spend", "30")
    tab.focus("In force from")
    for key in "02252027".chars { tab.press("{key}") }
    expect tab.value("In force from") == "2027-02-25" and tab.value("Percent off") == "20"
    tab.click("Save advert")
    expect newest_advert(tab) == ["From Feb 25, 2027", from_march_15(20, 30)[1]]
  })
}

test "an entry that's blank or doesn't read stays too, and stops the save"
    with scenarios, test_tabs {
  typed = each("", "2o")
  play(() => {
    tab = new_advert_after_a_rise()
    tab.type("Percent off", typed)
    for date in ["2027-02-10", "2027-03-15"] { tab.type("In force from", date) }
    tab.click("Save advert")
    expect tab.value("Percent off") == typed and tab.count(css(".advert-record li")) == 2
  })
}

test "setting the date doesn't hide or undo another lead's change" with scenarios, test_tabs {
  play(() => {
    tab = new_advert_after_a_rise()
    tab.type("Percent off", "20")
    tab.type("In force from", "2027-02-10")
    (was, now) = (save20(percent: 50), save20(percent: 50, minimum: 35))
    revise_advert(signed_in("admin"), :change_from(day("2027-03-01")), was, now)
    wait(5s)
    tab.type("In force from", "2027-03-15")
    tab.click("Save advert")  // This press is stopped, to show the admin's change.
    expect tab.count(css("dialog.revision")) == 1
    tab.click("Save advert")
    expect newest_advert(tab) == from_march_15(20, 35)
  })
}

// ## Any order of entries

// This fills in the forms for a new advert and new settings in generated orders. Each field has to
// show what was last entered in it, or else what was in force on the form's date, and that's what's
// saved.

// Each field has two values, so what's entered often equals what another version has.
type Field = kind | discount | first_day | last_day | minimum | toys | shoes
type Values = List<Bool> where it.size == Field.all.size

type Period = first | second | third
type Step = enter(Field, Bool) | set_date(Period) | copy_advert
type Steps = List<Step> where it.size <= 12

table Period.date(self) -> Str {
  :first  => "2027-02-05"
  :second => "2027-02-15"
  :third  => "2027-02-25"
}

table Field.text(self, is_set: Bool) -> Str {
  :kind           | false => "percent_off"
  :kind           | true  => "amount_off"
  :discount       | false => "20"
  :discount       | true  => "50"
  :first_day      | false => "2027-02-01"
  :first_day      | true  => "2027-02-02"
  :last_day       | false => ""
  :last_day       | true  => "2027-04-01"
  :minimum        | false => "40.00"
  :minimum        | true  => "50.00"
  :toys or :shoes | false => "clear"
  :toys or :shoes | true  => "ticked"
}

fn terms_of(values: [Bool]) -> Terms {
  Terms {
    starts: day(Field.first_day.text(values[Int(Field.first_day)])),
    ends: Date.parse(Field.last_day.text(values[Int(Field.last_day)])),
    minimum: if values[Int(Field.minimum)] { 50 } else { 40 },
    excluded: [Goods.shoes, :toys].filter(
      kind => values[Int(if kind is :toys { Field.toys } else { Field.shoes })]
    ),
  }
}

fn advert_of(values: [Bool]) -> Advert {
  offer: Offer = match (values[Int(Field.kind)], values[Int(Field.discount)]) {
    (false, false) => :percent_off(20)
    (false, true) => :percent_off(50)
    (true, false) => :amount_off(20)
    (true, true) => :amount_off(50)
  }

  Advert { offer, terms: terms_of(values) }
}

// Both records get these versions, one for each period.
fn record_versions(lead: TestClient, recorded: [Values]) {
  add_promotion(lead, "ANY", advert: advert_of(recorded[0]), settings: terms_of(recorded[0]))
  for i, since in ["2027-02-10", "2027-02-20"] {
    (revision, was, now) =
      (Revision.change_from(day(since)), advert_of(recorded[i]), advert_of(recorded[i + 1]))
    if now != was { revise_advert(lead, revision, was, now, code: "ANY") }
    if now.terms != was.terms {
      revise_settings(lead, revision, was.terms, now.terms, code: "ANY")
    }
  }
}

data Form { tab: BrowserTab, is_advert: Bool }

fn Form.fields(self) -> List<Field> {
  Field.all.filter(field => @is_advert or field is not :kind | :discount)
}

fn Form.label(self, field: Field) -> Text {
  side = if @is_advert { "Advertised" } else { "Set up" }
  match field {
    :kind => "Kind of discount"
    :discount => if @tab.is_visible("Percent off") { "Percent off" } else { "Amount off ($)" }
    :first_day => "{side} first day"
    :last_day => "{side} last day"
    :minimum => "{side} minimum spend"
    :toys => "{side} to exclude Toys"
    :shoes => "{side} to exclude Shoes"
  }
}

fn Form.shown(self, field: Field) -> Text {
  if field is :toys | :shoes { return field.text(@tab.is_checked(@label(field))) }
  text = @tab.value(@label(field))
  if field is :discount { text.replace(".00", "") } else { text }
}

// A field that already shows the value is changed and changed back, as someone might do.
fn Form.enter(self, field: Field, is_set: Bool) {
  for value in [not is_set, is_set] {
    if @shown(field) == field.text(value) { continue }
    if field is :toys | :shoes {
      @tab.click(@label(field))
    } else {
      @tab.type(@label(field), field.text(value))
    }
  }
}

// If the date has changed what the form began from, the first press only asks them to look again,
// and which value to keep wherever they've entered another.
fn Form.save(self) {
  save = if @is_advert { "Save advert" } else { "Save settings" }
  @tab.click(save)
  if not @tab.screen().contains("Please check it and try again.") { return }
  for field in @fields() {
    place = match field {
      :kind | :discount => Text(".field-row:has(select)")
      :toys | :shoes => ".chips"
      else => "div:has(> label > [aria-label='{@label(field)}'])"
    }

    keep_mine = css("dialog {place} button", text: "Keep mine")
    if @tab.is_visible(keep_mine) { @tab.click(keep_mine) }
  }

  @tab.click(save)
}

fn fill_in(is_advert: Bool, recorded: [Values], steps: [Step]) {
  play(() => {
    admin = signed_in("admin")
    record_versions(admin, recorded)
    form = Form { tab: admin.open_tab("/promotions/ANY"), is_advert }
    form.tab.click(if is_advert { "Record a new advert" } else { "Record new settings" })

    var date = day("2027-03-01"), entered = Map<Int, Bool>()
    var in_force = copy recorded[2], expected = copy recorded[2]
    for step in steps {
      match step {
        :set_date(period) => {
          form.tab.type("In force from", period.date())
          (date, in_force) = (day(period.date()), copy recorded[Int(period)])
        }
        :copy_advert => if not is_advert {
          form.tab.click("Copy from the advert")
          for field in form.fields() { entered[Int(field)] = recorded[2][Int(field)] }
        }
        :enter(field, is_set) => if form.fields().has(field) {
          form.enter(field, is_set)
          entered[Int(field)] = is_set

          // A kind that's chosen is given its number, and a number belongs to its kind.
          if field is :kind {
            form.enter(:discount, is_set)
            entered[Int(Field.discount)] = is_set
          } else if field is :discount {
            entered[Int(Field.kind)] = expected[Int(Field.kind)]
          }
        }
      }

      for i, edit value in expected { value = entered.get(i) else in_force[i] }
      expect form.fields().map(field => form.shown(field))
        == form.fields().map(field => Text(field.text(expected[Int(field)])))
    }

    form.save()
    saved = admin.send(Server.versions.of("ANY"))
    if is_advert {
      advert = on(date, saved.adverts)
      expect Advert { ..advert, terms: in_order(advert.terms) } == advert_of(expected)
    } else {
      expect in_order(on(date, saved.settings)) == terms_of(expected)
    }
  })
}

fn on<T: Owned + Copy>(date: Date, listed: [ListedVersion<T>]) -> T {
  listed.first_where(it => (it.since else date) <= date)?.value else panic("the first covers it")
}

fn in_order(terms: Terms) -> Terms {
  Terms { ..terms, excluded: terms.excluded.sorted_by(kind => Int(kind)) }
}

test "a form keeps what's entered, and the rest follows its date" (
  first: Values,
  second: Values,
  third: Values,
  steps: Steps,
) with scenarios, test_tabs {
  set_time_limit(5m)
  every_date = Period.all.map(period => Step.set_date(period))
  fill_in(each(true, false), [first, second, third], steps + every_date + steps)
}
