// The procession that most scenes start from, and the helpers that several features' tests share.
// Those for accounts are in account.tests and people.tests.
import calls { Edit, ExportCall, Seen }
import test_server { every_time }
import test_tabs { BrowserTab, css }
import time
import server/scenarios { TestClient, checkpoint, move_clock, wait }
import ../share/taiwan
import ./account { signed_in }
import ./board { Board }
import ./everyone
import ./holds
import ./logs { Visit }
import ./model { AllowedGap, Hold, Kind, Name, Note, Phase, Progress }
import ./people { invited }
import ./processions { Settings }
import ./reports { CheckIn }
import ./stops { PlannedStop, StopDetails }
import ./troupes { PlannedTroupe, TroupeDetails }

// A troupe's id, and its marshal.
pub data Marcher { id: Text, marshal: TestClient, marshal_id: Text }

// The route is Gate, East, South, West, North and Home, and the allowed gap is one stop. Drums
// (with Ann) lead Lions (with Bo) and Chair (with Cy). Hui is the host at South.
pub data Festival {
  id: Text,
  admin: TestClient,
  host: TestClient,
  drums: Marcher,
  lions: Marcher,
  chair: Marcher,
}

// ## Where a scene can start

pub const route: List<Name> = ["Gate", "East", "South", "West", "North", "Home"]

pub fn settings(name: Name, day: Str = "2027-03-01", allowed_gap: AllowedGap = 1) -> Settings {
  Settings { name, day: time.Date.parse(day) else panic("not a date"), allowed_gap }
}

pub fn planned() -> Festival {
  (admin, (host, hui_id)) = (signed_in("admin"), invited("hui"))
  id = admin.send(Server.processions.create(settings("Spring")))
  for name in route {
    host_id = if name == "South" { some(hui_id) } else { none }
    _ = admin.send(Server.stops.add(id, StopDetails { name, host_id }))
  }

  drums = add_marcher(admin, id, "Drums", :musicians, "ann")
  lions = add_marcher(admin, id, "Lions", :performers, "bo")
  chair = add_marcher(admin, id, "Chair", :sedan_chair, "cy")
  Festival { id, admin, host, drums, lions, chair }
}

fn add_marcher(admin: TestClient, id: Str, name: Name, kind: Kind, marshal_name: Str) -> Marcher {
  (marshal, marshal_id) = invited(marshal_name)
  troupe_id = admin.send(Server.troupes.add(id, TroupeDetails { name, kind, marshal_id }))
  Marcher { id: troupe_id, marshal, marshal_id }
}

pub fn under_way() -> Festival {
  spring = planned()
  spring.set_phase(:under_way)
  spring
}

// Lions and Chair are at Gate, and Drums has yet to check in.
pub fn followers_at_gate() -> Festival {
  spring = under_way()
  for troupe in [spring.lions, spring.chair] { spring.arrive(troupe, "Gate") }
  spring
}

// The festival, still being planned, with a start at 09:00 and minutes of its own.
pub fn timetabled() -> Festival {
  spring = planned()
  for (name, walk, stay) in [("South", 20, 10), ("West", 5, 5), ("North", 15, 5)] {
    spring.change_stop(name, it => { (it.walk, it.stay) = (walk, stay) })
  }

  spring.change_settings(it => { it.start = time_of("09:00") })
  spring
}

// The timetabled festival under way, with all three troupes at Gate since 08:30.
pub fn gathered() -> Festival {
  set_clock("08:00")
  spring = timetabled()
  spring.set_phase(:under_way)
  set_clock("08:30")
  for troupe in [spring.drums, spring.lions, spring.chair] { spring.arrive(troupe, "Gate") }
  spring
}

// The same at 09:13, when Drums has left Gate at 09:00 and arrived at East at 09:12.
pub fn drums_at_east() -> Festival {
  spring = gathered()
  set_clock("09:00")
  spring.leave(spring.drums, "Gate")
  set_clock("09:12")
  spring.arrive(spring.drums, "East")
  set_clock("09:13")
  spring
}

// It's 09:13. Drums arrived at East at 09:12, Lions left Gate at 09:05, and Chair is still there.
pub fn strung_out() -> Festival {
  spring = gathered()
  set_clock("09:05")
  spring.leave(spring.lions, "Gate")
  set_clock("09:12")
  spring.arrive(spring.drums, "East")
  set_clock("09:13")
  spring
}

pub const ambulance: Note = "Ambulance on the route."

// Everyone has been held, and Ann has acknowledged that.
pub fn all_held() -> Festival {
  spring = strung_out()
  _ = spring.admin.send(Server.everyone.hold(spring.id, ambulance))
  spring.drums.marshal.send(Server.holds.acknowledge(spring.drums.id, spring.hold_ids()[0]))
  spring
}

// ## The clock

// When 1 March 2027 begins in Taiwan.
pub const midnight = time.parse("2027-03-01T00:00:00+08:00") else panic("not a time")

pub fn time_of(clock: Str) -> time.TimeOfDay {
  time.TimeOfDay.parse(clock) else panic("not a time")
}

pub fn set_clock_to(at: Moment) { move_clock(at - Moment.from_ms(checkpoint().at)) }

// Sets the clock to a time on that day, and gives the screens a moment to follow.
pub fn set_clock(clock: Str) {
  set_clock_to(midnight + 1ms * time_of(clock).ms_since_midnight())
  wait(3s)
}

// ## What people do

pub fn Festival.set_phase(self, phase: Phase) {
  @admin.send(Server.processions.set_phase(Seen.of(@summary()), phase))
}

// What a form sends if it showed `was`, and someone then made the change.
pub fn edited<T: Copy + Owned>(was: T, change: fn(edit T)) -> Edit<T> {
  var now = copy was
  change(edit now)
  Edit.of(was, now)
}

pub fn Festival.change_settings(self, change: fn(edit Settings)) {
  _ = @admin.send(Server.processions.update(@id, edited(@summary().settings, change)))
}

pub fn Festival.change_stop(self, name: Str, change: fn(edit StopDetails)) {
  stop = @planned_stop(name)
  _ = @admin.send(Server.stops.update(@id, stop.id, edited(stop.details, change)))
}

pub fn Festival.change_troupe(self, name: Str, change: fn(edit TroupeDetails)) {
  troupe = @planned_troupe(name)
  _ = @admin.send(Server.troupes.update(troupe.id, edited(troupe.details, change)))
}

pub fn Marcher.check_in(self, report: CheckIn) -> ExportCall<()> {
  Server.reports.check_in(@id, report)
}

pub fn Festival.arrive(self, troupe: Marcher, stop: Str) {
  troupe.marshal.send(troupe.check_in(:arrived(@stop_id(stop))))
}

pub fn Festival.leave(self, troupe: Marcher, stop: Str) {
  troupe.marshal.send(troupe.check_in(:left(@stop_id(stop))))
}

pub fn Festival.mark_rites(self, troupe: Marcher, is_performing: Bool) {
  seen = Seen.of(@progress(troupe))
  troupe.marshal.send(Server.reports.mark_rites(troupe.id, seen, is_performing))
}

// Drums leaves Gate at 09:00, skips to South at 09:40 and marks rites, among reports that don't
// move it.
pub fn Festival.skip_to_south(self) {
  set_clock("09:00")
  @leave(@drums, "Gate")
  set_clock("09:03")
  @leave(@drums, "Gate")
  set_clock("09:40")
  @arrive(@drums, "South")
  expect @arrive(@drums, "East") fails e and e.kind is :invalid
  set_clock("09:44")
  @mark_rites(@drums, true)
}

// Returns the hold's id.
pub fn Festival.hold_at(self, troupe: Marcher, stop: Str) -> Text {
  @admin.send(Server.holds.issue(troupe.id, @stop_id(stop), "Let the road clear."))
  @hold_on(troupe)?.id else panic("it has just been issued")
}

// ## What the server has saved

pub fn Festival.saved_board(self) -> Board { @admin.send(Server.board.get(@id)) }

pub fn Festival.summary(self) -> processions.Summary {
  copy @admin.send(Server.processions.list()).filter(summary => summary.id == @id)[0]
}

pub fn Festival.planned_stop(self, name: Str) -> PlannedStop {
  copy @admin.send(Server.stops.list(@id)).filter(stop => stop.details.name == name)[0]
}

pub fn Festival.stop_id(self, name: Str) -> Text { copy @planned_stop(name).id }

pub fn route_names(admin: TestClient, id: Str) -> List<Text> {
  admin.send(Server.stops.list(id)).map(stop => Text(stop.details.name))
}

pub fn Festival.lineup_names(self) -> List<Text> {
  @admin.send(Server.troupes.list(@id)).map(troupe => Text(troupe.details.name))
}

pub fn Festival.planned_troupe(self, name: Str) -> PlannedTroupe {
  copy @admin.send(Server.troupes.list(@id)).filter(troupe => troupe.details.name == name)[0]
}

pub fn Festival.progress(self, troupe: Marcher) -> Progress {
  @admin.send(Server.troupes.list(@id)).filter(listed => listed.id == troupe.id)[0].progress
}

pub fn Festival.hold_on(self, troupe: Marcher) -> Hold? {
  copy @saved_board().troupes.filter(it => it.id == troupe.id)[0].hold
}

pub fn Festival.hold_ids(self) -> List<Text> {
  @saved_board().troupes.filter_map(troupe => troupe.hold?.id)
}

// A line such as "Gate 08:30-09:00" for each visit that isn't blank.
pub fn log_lines(visits: [Visit]) -> List<Text> {
  visits
    .filter(visit => visit.arrived is not none or visit.left is not none)
    .map(visit => "{visit.name} {logged_time(visit.arrived)}-{logged_time(visit.left)}")
}

fn logged_time(at: Moment?) -> Text {
  at.map(it => taiwan.clock_text(it, time.Date { year: 2027, month: 3, day: 1 })) else ""
}

// ## Using a screen

// A procession's screens, and how each one's address ends.
pub table Page | ending: Str {
  board        | ""
  marshal      | "/marshal"
  temple       | "/temple"
  log          | "/log"
  plan         | "/plan"
}

pub fn address(id: Str, page: Page) -> Text { "/processions/{id}{page.ending}" }

pub fn Festival.open(self, person: TestClient, page: Page) -> BrowserTab {
  person.open_tab(address(@id, page))
}

pub fn confirm_hold(tab: BrowserTab, message: Str) {
  tab.type("Message for the marshals (optional)", message)
  tab.click("Hold them")
}

pub const doubt = "This may or may not have been saved. Please check."

// The server saves what `press` sends, and the page gives up on hearing so.
pub fn lose_replies(tab: BrowserTab, press: fn()) {
  tab.set_network(:lost_reply(every_time))
  press()
  wait(1m)
  tab.set_network(:ok)
  wait(5s)
  expect tab.screen().contains(doubt)
}

// ## Reading a screen

pub fn held(tab: BrowserTab) -> List<Text> { tab.texts(css(".wait.held h3")) }

pub const all_three_held: List<Text> = [
  "Drums is held at East",
  "Lions is held at East",
  "Chair is held at Gate",
]

// The line has to come just after the count of acknowledgements.
pub fn not_held(tab: BrowserTab) -> List<Text> {
  lines = tab.texts(css(".acknowledged + .not-held"))
  expect tab.screen().contains("Not held") == not lines.is_empty()
  lines
}

// A host's list of who is coming, as in "Drums: 09:35" or "Drums: Held at East".
pub fn coming(tab: BrowserTab) -> List<Text> {
  (names, times) =
    (tab.texts(css(".coming .named:has(.expected) b")), tab.texts(css(".coming .expected")))
  List.filled_by(names.size, i => "{names[i]}: {times[i].replace("Expected at ", "")}")
}

// Each row of the log screen, as in "1. Gate|08:30|09:00".
pub fn log_rows(tab: BrowserTab) -> List<Text> {
  tab.texts(css(".log td")).chunks(3).map(cells => cells.join("|"))
}
