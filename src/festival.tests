// The procession that most scenes start from.
import calls { ExportCall, Seen }
import server/scenarios { TestClient }
import ./account { signed_in }
import ./model { Kind, Name, Phase, Progress }
import ./people { invited }
import ./processions { settings }
import ./reports { CheckIn }
import ./stops { StopDetails }
import ./troupes { TroupeDetails }

// A troupe's id, and its marshal.
pub data Marcher { id: Text, marshal: TestClient, marshal_id: Text }

// The route is Gate, East, South, West, North and Home, and the allowed gap is one stop. Drums
// (with Ann) lead Lions (with Bo) and Chair (with Cy). Hui is the host at South.
pub data Festival {
  id: Text,
  admin: TestClient,
  host: TestClient,
  drums: Marcher,
  lions: Marcher,
  chair: Marcher,
}

const route: List<Name> = ["Gate", "East", "South", "West", "North", "Home"]

pub fn planned() -> Festival {
  (admin, (host, hui_id)) = (signed_in("admin"), invited("hui"))
  id = admin.send(Server.processions.create(settings("Spring")))
  for name in route {
    host_id = if name == "South" { some(hui_id) } else { none }
    _ = admin.send(Server.stops.add(id, StopDetails { name, host_id }))
  }

  drums = add_marcher(admin, id, "Drums", :musicians, "ann")
  lions = add_marcher(admin, id, "Lions", :performers, "bo")
  chair = add_marcher(admin, id, "Chair", :sedan_chair, "cy")
  Festival { id, admin, host, drums, lions, chair }
}

fn add_marcher(admin: TestClient, id: Str, name: Name, kind: Kind, marshal_name: Str) -> Marcher {
  (marshal, marshal_id) = invited(marshal_name)
  troupe_id = admin.send(Server.troupes.add(id, TroupeDetails { name, kind, marshal_id }))
  Marcher { id: troupe_id, marshal, marshal_id }
}

pub fn under_way() -> Festival {
  spring = planned()
  spring.set_phase(:under_way)
  spring
}

// Lions and Chair are at Gate, and Drums has yet to check in.
pub fn followers_at_gate() -> Festival {
  spring = under_way()
  for troupe in [spring.lions, spring.chair] { spring.arrive(troupe, "Gate") }
  spring
}

pub fn Festival.summary(self) -> processions.Summary {
  copy @admin.send(Server.processions.list()).filter(summary => summary.id == @id)[0]
}

pub fn Festival.set_phase(self, phase: Phase) {
  @admin.send(Server.processions.set_phase(Seen.of(@summary()), phase))
}

pub fn Festival.stop_id(self, name: Str) -> Text {
  copy @admin.send(Server.stops.list(@id)).filter(stop => stop.details.name == name)[0].id
}

pub fn Festival.progress(self, troupe: Marcher) -> Progress {
  @admin.send(Server.troupes.list(@id)).filter(listed => listed.id == troupe.id)[0].progress
}

pub fn Marcher.check_in(self, report: CheckIn) -> ExportCall<()> {
  Server.reports.check_in(@id, report)
}

pub fn Festival.arrive(self, troupe: Marcher, stop: Str) {
  troupe.marshal.send(troupe.check_in(:arrived(@stop_id(stop))))
}

pub fn Festival.leave(self, troupe: Marcher, stop: Str) {
  troupe.marshal.send(troupe.check_in(:left(@stop_id(stop))))
}

pub fn Festival.mark_rites(self, troupe: Marcher, is_performing: Bool) {
  seen = Seen.of(@progress(troupe))
  troupe.marshal.send(Server.reports.mark_rites(troupe.id, seen, is_performing))
}
