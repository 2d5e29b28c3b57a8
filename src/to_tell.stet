// The desk cards whose holders have yet to hear that their book is no longer kept. losses.stet adds
// them.
import server/backend { Staff }
import ../share/books { Details }
import ./desk_cards { visitor_name }
import ./state { State }

pub data Untold { key offer_id: Text, visitor_id: Text, name: Text, book: Details }

// The oldest offer comes first.
export query list(_: Staff, db: State) -> List<Untold> {
  var untold = List<Untold>()
  for (visitor_id, losses) in db.to_tell.all().to_list() {
    name = visitor_name(db, visitor_id)
    for loss in losses {
      untold.push(Untold { offer_id: loss.offer_id, visitor_id, name, book: loss.book })
    }
  }

  untold.sorted_by(it => it.offer_id[..])
}

// A line never changes, so its offer's id says all that the librarian saw. If another librarian was
// quicker, there's nothing left to do.
export mutation told(_: Staff, edit db: State, visitor_id: Text, offer_id: Text) {
  losses = db.to_tell.get(visitor_id) else return
  rest = losses.filter(it => it.offer_id != offer_id)
  if rest.is_empty() { db.to_tell.remove(visitor_id) } else { db.to_tell.put(visitor_id, rest) }
}
