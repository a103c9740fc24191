// What has happened to a complaint, along with the team's notes.
import ../../src/cases { Case, PayoutEvent }
import ../../src/complaint { Step }
import ../../src/notes
import ./timeline { TimelineEntry }
import ./wording

data HistoryItem { author: Text, heading: Text, message: Text, at: Moment, is_note: Bool }

pub view CaseHistory(case: Case) {
  <h2>"History"</h2>
  <ol class="timeline">
    <TimelineEntry by={case.shopper} heading="reported it" at={case.report.at}/>
    for i, item in items_of(case) key i {
      <TimelineEntry
        by={item.author}
        heading={item.heading}
        at={item.at}
        message={item.message}
        class.note={item.is_note}
      />
    }
  </ol>
  <form
    class="note-form"
    on.submit={
      await Server.notes.add(case.number, form)
      form.reset()
    }
  >
    <div>
      <input
        name="text"
        aria-label="Note for the team"
        placeholder="Note for the team only"
        autocomplete="off"
      />
    </div>
    <button>"Add note"</button>
  </form>
}

fn items_of(case: Case) -> List<HistoryItem> {
  events = case.events.map(event => HistoryItem {
    author: event.author,
    heading: heading_for(event.step),
    message: event.owed.map(wording.owed_change) else event.message,
    at: event.at,
    is_note: false,
  })

  noted = case.notes.map(note => HistoryItem {
    author: note.author,
    heading: "left a team note",
    message: note.text,
    at: note.at,
    is_note: true,
  })

  (events + case.payouts.map(payout_item) + noted).sorted_by(item => item.at)
}

fn payout_item(event: PayoutEvent) -> HistoryItem {
  (done, message) = match event.result {
    :open => ("put it in", "")
    :paid => ("settled", "It was paid.")
    :failed => ("settled", "Its payment failed, so it was due again.")
    :cancelled => ("cancelled", "It was due again.")
  }

  HistoryItem {
    author: event.author,
    heading: "{done} payout {event.payout}",
    message,
    at: event.at,
    is_note: false,
  }
}

table heading_for(step: Step) -> Str {
  :granted   => "granted it"
  :refused   => "refused it"
  :reopened  => "reopened it"
  :withdrawn => "withdrew it"
  :rechecked => "revised the advert, so it was checked again"
}
