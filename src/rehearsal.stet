// A made-up procession that's halfway through its day, for a coordinator to practice on. They're
// the marshal of every troupe in it, and one of its hosts, so they can try each screen.
import server/backend { Staff, Tx }
import ../share/position { Position }
import ../share/taiwan
import ./model { Kind, Name, Procession, Progress, Stop, Troupe }
import ./state { State }
import ./stops

const temples: List<Name> = [
  "Grand Mazu Temple",
  "God of War Temple",
  "Kaiji Tianhou Temple",
  "Jade Emperor Temple",
  "Xingji Temple",
  "City God Temple",
  "Altar of Heaven",
  "Bao'an Temple",
  "Hai'an Temple",
]

data Entrant {
  name: Name,
  kind: Kind,
  position: Position,
  ago: Duration,
  is_performing_rites: Bool = false,
}

const entrants: List<Entrant> = [
  Entrant { name: "Herald Gongs", kind: :musicians, position: :at(7), ago: 2m },
  Entrant { name: "Golden Lions", kind: :performers, position: :left(4), ago: 4m },
  Entrant { name: "Song Jiang Array", kind: :performers, position: :at(4), ago: 6m },
  Entrant {
    name: "Eight Generals",
    kind: :performers,
    position: :at(3),
    ago: 11m,
    is_performing_rites: true,
  },
  Entrant { name: "Nanguan Ensemble", kind: :musicians, position: :left(1), ago: 3m },
  Entrant { name: "Beiguan Band", kind: :musicians, position: :at(1), ago: 8m },
  Entrant { name: "Mazu's Chair", kind: :sedan_chair, position: :at(1), ago: 5m },
]

export mutation create(_: Staff, edit db: State, edit tx: Tx) -> Text {
  id = tx.new_id()
  var procession = Procession {
    name: "Rehearsal: Mazu's Spring Tour",
    day: taiwan.date(tx.now),
    allowed_gap: 1,
    phase: :under_way,
  }

  for name in temples {
    host_id = if name == "Jade Emperor Temple" { some(tx.user_id) } else { none }
    stop_id = stops.new_id(edit tx, procession.stops)
    procession.stops.push(Stop { id: stop_id, name, host_id })
  }

  for entrant in entrants {
    Entrant { name, kind, position, ago, is_performing_rites } = entrant
    progress = Progress { position, is_performing_rites, reported_at: tx.now - ago }
    troupe_id = tx.new_id()
    db.troupes.insert(troupe_id, Troupe {
      procession_id: id,
      name,
      kind,
      marshal_id: tx.user_id,
      progress,
    })

    procession.lineup.push(troupe_id)
  }

  db.processions.insert(id, procession)
  id
}
