// Fills in the forms for a new advert and new settings in generated orders. Each field has to show
// what was last entered in it, or else what was in force on the form's date, and that's what's
// saved.
import calls { Edit }
import test_tabs { BrowserTab, css }
import time { Date }
import server/scenarios { TestClient }
import ../share/advert { Advert, Offer }
import ../share/terms { Amount, Goods, Terms }
import ./account { signed_in }
import ./fixtures { day }
import ./main { play }
import ./promotions
import ./promotions { NewPromotion }
import ./revisions { Revision }
import ./versions
import ./versions { ListedVersion }

// Each field has two values, so what's entered often equals what another version has.
type Field = kind | discount | first_day | last_day | minimum | toys | shoes
type Values = List<Bool> where it.size == Field.all.size

type Period = first | second | third
type Step = enter(Field, Bool) | set_date(Period) | copy_advert
type Steps = List<Step> where it.size <= 12

table Period.date(self) -> Str {
  :first  => "2027-02-05"
  :second => "2027-02-15"
  :third  => "2027-02-25"
}

table Field.text(self, is_set: Bool) -> Str {
  :kind           | false => "percent_off"
  :kind           | true  => "amount_off"
  :discount       | false => "20"
  :discount       | true  => "50"
  :first_day      | false => "2027-02-01"
  :first_day      | true  => "2027-02-02"
  :last_day       | false => ""
  :last_day       | true  => "2027-04-01"
  :minimum        | false => "40.00"
  :minimum        | true  => "50.00"
  :toys or :shoes | false => "clear"
  :toys or :shoes | true  => "ticked"
}

fn terms_of(values: [Bool]) -> Terms {
  Terms {
    starts: day(Field.first_day.text(values[Int(Field.first_day)])),
    ends: Date.parse(Field.last_day.text(values[Int(Field.last_day)])),
    minimum: if values[Int(Field.minimum)] { 50 } else { 40 },
    excluded: [Goods.shoes, :toys].filter(
      kind => values[Int(if kind is :toys { Field.toys } else { Field.shoes })]
    ),
  }
}

fn advert_of(values: [Bool]) -> Advert {
  offer: Offer = match (values[Int(Field.kind)], values[Int(Field.discount)]) {
    (false, false) => :percent_off(20)
    (false, true) => :percent_off(50)
    (true, false) => :amount_off(20)
    (true, true) => :amount_off(50)
  }

  Advert { offer, terms: terms_of(values) }
}

// Both records get these versions, one for each period.
fn record_versions(lead: TestClient, recorded: [Values]) {
  (advert, settings) = (advert_of(recorded[0]), terms_of(recorded[0]))
  _ = lead.send(Server.promotions.add(NewPromotion { code: "A", title: "A", advert, settings }))
  for i, since in ["2027-02-10", "2027-02-20"] {
    (revision, was, now) =
      (Revision.change_from(day(since)), advert_of(recorded[i]), advert_of(recorded[i + 1]))
    if now != was {
      _ = lead.send(Server.revisions.revise_advert("A", revision, Edit.of(was, now)))
    }

    if now.terms != was.terms {
      _ = lead.send(Server.revisions.revise_settings("A", revision, Edit.of(was.terms, now.terms)))
    }
  }
}

data Form { tab: BrowserTab, is_advert: Bool }

fn Form.fields(self) -> List<Field> {
  Field.all.filter(field => @is_advert or field is not :kind | :discount)
}

fn Form.label(self, field: Field) -> Text {
  side = if @is_advert { "Advertised" } else { "Set up" }
  match field {
    :kind => "Kind of discount"
    :discount => if @tab.is_visible("Percent off") { "Percent off" } else { "Amount off ($)" }
    :first_day => "{side} first day"
    :last_day => "{side} last day"
    :minimum => "{side} minimum spend"
    :toys => "{side} to exclude Toys"
    :shoes => "{side} to exclude Shoes"
  }
}

fn Form.shown(self, field: Field) -> Text {
  if field is :toys | :shoes { return field.text(@tab.is_checked(@label(field))) }
  text = @tab.value(@label(field))
  if field is :discount { text.replace(".00", "") } else { text }
}

// A field that already shows the value is changed and changed back, as someone might do.
fn Form.enter(self, field: Field, is_set: Bool) {
  for value in [not is_set, is_set] {
    if @shown(field) == field.text(value) { continue }
    if field is :toys | :shoes {
      @tab.click(@label(field))
    } else {
      @tab.type(@label(field), field.text(value))
    }
  }
}

// If the date has changed what the form began from, the first press only asks them to look again,
// and which value to keep wherever they've entered another.
fn Form.save(self) {
  save = if @is_advert { "Save advert" } else { "Save settings" }
  @tab.click(save)
  if not @tab.screen().contains("Please check it and try again.") { return }
  for field in @fields() {
    place = match field {
      :kind | :discount => Text(".field-row:has(select)")
      :toys | :shoes => ".chips"
      else => "div:has(> label > [aria-label='{@label(field)}'])"
    }

    keep_mine = css("dialog {place} button", text: "Keep mine")
    if @tab.is_visible(keep_mine) { @tab.click(keep_mine) }
  }

  @tab.click(save)
}

fn fill_in(is_advert: Bool, recorded: [Values], steps: [Step]) {
  play(() => {
    admin = signed_in("admin")
    record_versions(admin, recorded)
    form = Form { tab: admin.open_tab("/promotions/A"), is_advert }
    form.tab.click(if is_advert { "Record a new advert" } else { "Record new settings" })

    var date = day("2027-03-01"), entered = Map<Int, Bool>()
    var in_force = copy recorded[2], expected = copy recorded[2]
    for step in steps {
      match step {
        :set_date(period) => {
          form.tab.type("In force from", period.date())
          (date, in_force) = (day(period.date()), copy recorded[Int(period)])
        }
        :copy_advert => if not is_advert {
          form.tab.click("Copy from the advert")
          for field in form.fields() { entered[Int(field)] = recorded[2][Int(field)] }
        }
        :enter(field, is_set) => if form.fields().has(field) {
          form.enter(field, is_set)
          entered[Int(field)] = is_set

          // A kind that's chosen is given its number, and a number belongs to its kind.
          if field is :kind {
            form.enter(:discount, is_set)
            entered[Int(Field.discount)] = is_set
          } else if field is :discount {
            entered[Int(Field.kind)] = expected[Int(Field.kind)]
          }
        }
      }

      for i, edit value in expected { value = entered.get(i) else in_force[i] }
      expect form.fields().map(field => form.shown(field))
        == form.fields().map(field => Text(field.text(expected[Int(field)])))
    }

    form.save()
    saved = admin.send(Server.versions.of("A"))
    if is_advert {
      advert = on(date, saved.adverts)
      expect Advert { ..advert, terms: in_order(advert.terms) } == advert_of(expected)
    } else {
      expect in_order(on(date, saved.settings)) == terms_of(expected)
    }
  })
}

fn on<T: Owned + Copy>(date: Date, listed: [ListedVersion<T>]) -> T {
  listed.first_where(it => (it.since else date) <= date)?.value else panic("the first covers it")
}

fn in_order(terms: Terms) -> Terms {
  Terms { ..terms, excluded: terms.excluded.sorted_by(kind => Int(kind)) }
}

test "a form keeps what's entered, and the rest follows its date" (
  first: Values,
  second: Values,
  third: Values,
  steps: Steps,
) with scenarios, test_tabs {
  set_time_limit(5m)
  every_date = Period.all.map(period => Step.set_date(period))
  fill_in(each(true, false), [first, second, third], steps + every_date + steps)
}
