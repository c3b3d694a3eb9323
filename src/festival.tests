// The procession that most scenes start from.
import server/scenarios { TestClient }
import ./account { signed_in }
import ./model { Kind, Name }
import ./people { invited }
import ./processions { settings }
import ./stops { StopDetails }
import ./troupes { TroupeDetails }

// A troupe's id, and its marshal.
pub data Marcher { id: Text, marshal: TestClient, marshal_id: Text }

// The route is Gate, East, South, West, North and Home, and the allowed gap is one stop. Drums
// (with Ann) lead Lions (with Bo) and Chair (with Cy). Hui is the host at South.
pub data Festival {
  id: Text,
  admin: TestClient,
  host: TestClient,
  drums: Marcher,
  lions: Marcher,
  chair: Marcher,
}

const route: List<Name> = ["Gate", "East", "South", "West", "North", "Home"]

pub fn planned() -> Festival {
  (admin, (host, hui_id)) = (signed_in("admin"), invited("hui"))
  id = admin.send(Server.processions.create(settings("Spring")))
  for name in route {
    host_id = if name == "South" { some(hui_id) } else { none }
    _ = admin.send(Server.stops.add(id, StopDetails { name, host_id }))
  }

  drums = add_marcher(admin, id, "Drums", :musicians, "ann")
  lions = add_marcher(admin, id, "Lions", :performers, "bo")
  chair = add_marcher(admin, id, "Chair", :sedan_chair, "cy")
  Festival { id, admin, host, drums, lions, chair }
}

fn add_marcher(admin: TestClient, id: Str, name: Name, kind: Kind, marshal_name: Str) -> Marcher {
  (marshal, marshal_id) = invited(marshal_name)
  troupe_id = admin.send(Server.troupes.add(id, TroupeDetails { name, kind, marshal_id }))
  Marcher { id: troupe_id, marshal, marshal_id }
}
