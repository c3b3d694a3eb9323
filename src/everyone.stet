// A coordinator holds or releases a whole procession at once. The holds are ordinary ones.
import server/backend { Staff, Tx }
import ./access
import ./model { Hold, Note, Troupe }
import ./spacing
import ./state { State }

// Neither counts a troupe that was already held, or that has withdrawn.
pub data HoldCounts { newly_held: Int = 0, passed_over: Int = 0 }

// Unlike a single hold, this names no stops, so a troupe that has just moved on is still held.
export mutation hold(
  staff: Staff,
  edit db: State,
  edit tx: Tx,
  id: Text,
  note: Note,
) -> HoldCounts {
  procession = access.to_direct(db, staff, id)
  var counts = HoldCounts {}
  for troupe_id in procession.lineup {
    troupe = db.troupes.get(troupe_id) else panic("a lineup's troupes exist")
    if troupe.is_withdrawn or troupe.hold is not none { continue }

    if spacing.waiting_place(troupe.progress, procession.stops.size) is some(stop) {
      issued = Hold { id: tx.new_id(), stop, note, issued_at: tx.now }
      db.troupes.put(troupe_id, Troupe { ..troupe, hold: issued })
      counts.newly_held += 1
    } else {
      counts.passed_over += 1
    }
  }

  counts
}

// `hold_ids` are the holds that the coordinator's question counted, so a newer one stays. Returns
// how many of them still stood.
export mutation release(
  staff: Staff,
  edit db: State,
  edit tx: Tx,
  id: Text,
  hold_ids: List<Text>,
) -> Int {
  procession = access.to_direct(db, staff, id)
  var released = 0
  for troupe_id in procession.lineup {
    troupe = db.troupes.get(troupe_id) else panic("a lineup's troupes exist")
    if troupe.hold is some(standing) and hold_ids.has(standing.id) {
      db.troupes.put(troupe_id, troupe.released(tx.now))
      released += 1
    }
  }

  released
}
