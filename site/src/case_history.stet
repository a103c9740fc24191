// What has happened to a complaint, along with the team's notes.
import ../../src/cases { Case, CaseEvent, PayoutEvent }
import ../../src/notes
import ./timeline { TimelineEntry }
import ./wording

data Entry { heading: Text, message: Text, at: Moment, is_note: Bool }

pub view CaseHistory(case: Case) {
  <h2>"History"</h2>
  <ol class="timeline">
    <TimelineEntry heading="{case.shopper} reported it" at={case.report.at}/>
    for i, entry in entries(case) key i {
      <TimelineEntry
        heading={entry.heading}
        at={entry.at}
        message={entry.message}
        class.note={entry.is_note}
      />
    }
  </ol>
  <form
    class="note-form"
    on.submit={
      await Server.notes.add(case.number, form)
      form.reset()
    }
  >
    <div>
      <input
        name="text"
        aria-label="Note for the team"
        placeholder="Note for the team only"
        autocomplete="off"
      />
    </div>
    <button>"Add note"</button>
  </form>
}

fn entries(case: Case) -> List<Entry> {
  events = case.events.map(event => Entry {
    heading: heading_for(event),
    message: event.owed.map(wording.owed_change) else event.message,
    at: event.at,
    is_note: false,
  })

  noted = case.notes.map(note => Entry {
    heading: "{note.author} left a team note",
    message: note.text,
    at: note.at,
    is_note: true,
  })

  (events + case.payouts.map(payout_entry) + noted).sorted_by(entry => entry.at)
}

fn payout_entry(event: PayoutEvent) -> Entry {
  (done, message) = match event.result {
    :open => ("put it in", "")
    :paid => ("settled", "It was paid.")
    :failed => ("settled", "Its payment failed, so it was due again.")
    :cancelled => ("cancelled", "It was due again.")
  }

  Entry {
    heading: "{event.author} {done} payout {event.payout}",
    message,
    at: event.at,
    is_note: false,
  }
}

fn heading_for(event: CaseEvent) -> Text {
  match event.step {
    :granted => "{event.author} granted it"
    :refused => "{event.author} refused it"
    :reopened => "{event.author} reopened it"
    :withdrawn => "{event.author} withdrew it"
    :rechecked => "{event.author} revised the advert, so it was checked again"
  }
}
