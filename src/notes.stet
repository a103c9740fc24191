// The team's notes on a complaint, such as an agent's word to a lead. Shoppers never see them.
import server/backend { Tx, User }
import ./access
import ./state { Note, State }

pub type NoteText = state.NoteText

export mutation add(user: User, edit db: State, edit tx: Tx, number: Int, text: NoteText) {
  claim identical(db, State { ..old db, notes: db.notes })

  file = access.case_file(db, access.team(user), number)
  note = Note { text, author_id: tx.user_id, at: tx.now }
  db.notes.insert((file.number, tx.new_id()), state.for_team(note))
}
