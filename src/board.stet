// A procession as it stands now, for everyone who has a part in it.
import server/backend { User }
import ../share/minutes { Stay, Walk }
import ./access
import ./board_claims
import ./model { Hold, Kind, Procession, Progress }
import ./processions { Summary }
import ./spacing { Gap }
import ./state { State }
import ./validity { is_valid }

pub data BoardStop { key id: Text, name: Text, is_mine: Bool, walk: Walk, stay: Stay }

pub data BoardTroupe {
  key id: Text,
  number: Int,  // in the marching order, from 1
  name: Text,
  kind: Kind,
  marshal: Text?,
  is_mine: Bool,
  is_withdrawn: Bool,
  progress: Progress,
  moved_at: Moment?,  // the logged time of its position
  hold: Hold?,
  released_at: Moment?,
  gap: Gap?,
  may_hold_at: Int?,  // the stop where this user could hold the troupe
}

// A position's stop is an index into `stops`, and a gap's follower is one into `troupes`.
pub data Board {
  summary: Summary,
  may_coordinate: Bool,
  stops: List<BoardStop>,
  troupes: List<BoardTroupe>,
}

export query get(user: User, db: State, id: Text) -> Board {
  claim if is_valid(db) { succeeds == access.has_part_in(db, user, id) }
  claim if succeeds { board_claims.shows_saved_rows(result, db, user, id) }
  claim if succeeds {
    every place in 0..result.troupes.size {
      board_claims.has_right_gap(result, place)
        and board_claims.has_right_suggestion(result, place)
        and board_claims.offers_right_hold(result, place)
    }
  }

  claim if succeeds { board_claims.marks_every_split(result) }
  claim if succeeds and result.summary.phase is :finished {
    every troupe in result.troupes { troupe.hold is none }
  }

  procession = access.procession(db, user, id)
  board = Board {
    summary: Summary(id, procession),
    may_coordinate: access.is_coordinator(user),
    stops: procession.stops.map(stop => BoardStop {
      id: stop.id,
      name: stop.name,
      is_mine: access.is_host(user, stop),
      walk: stop.walk,
      stay: stop.stay,
    }),
    troupes: troupes_on_board(user, db, procession),
  }

  proof board_claims.right_gaps_mark_every_split(board)
  board
}

fn troupes_on_board(user: User, db: State, procession: Procession) -> List<BoardTroupe> {
  line = db.line_of(procession)
  (is_under_way, stop_count) = (procession.phase is :under_way, procession.stops.size)
  may_hold = is_under_way and access.is_coordinator(user)
  List.filled_by(line.size, place => {
    troupe = line[place]
    is_free = troupe.hold is none and not troupe.is_withdrawn
    BoardTroupe {
      id: procession.lineup[place],
      number: place + 1,
      name: troupe.name,
      kind: troupe.kind,
      marshal: if troupe.marshal_id is some(id) { db.names.get(id) } else { none },
      is_mine: access.is_marshal(user, troupe),
      is_withdrawn: troupe.is_withdrawn,
      progress: troupe.progress,
      moved_at: troupe.logged_at(troupe.progress.position),
      // A finished procession may have leftover holds (hold_claims.stet).
      hold: if procession.phase is :finished { none } else { troupe.hold },
      released_at: troupe.released_at,
      may_hold_at: if may_hold and is_free {
        spacing.waiting_place(troupe.progress, stop_count)
      } else {
        none
      },
      gap: if is_under_way {
        spacing.gap_behind(line, place, procession.allowed_gap, stop_count)
      } else {
        none
      },
    }
  })
}
