// A club with one walk, and what each of its people can do to that walk.
import calls { Edit, Seen }
import test_tabs { BrowserTab }
import server/scenarios { TestClient }
import ../../share/holdings { Holding }
import ../../share/permission { Cost }
import ../../share/plan { Delay, Plan, larch_round }
import ../../share/terrain { Stretch }
import ../desk
import ../people
import ../planning { Proposal }
import ../requests { Approval, Request }
import ../walks { Details, Version }
import ./land { hours }
import ./users { assigning, id_of, landholder, new_member, signed_in }

// Lea leads the walk that has this id. Gil holds Low Garth Farm, and Bea holds Birkrigg Wood. Sue
// is the secretary, whose account is "admin".
pub data Club { lea: TestClient, gil: TestClient, bea: TestClient, sue: TestClient, id: Text }

pub fn club_with_no_walk() -> Club {
  lea = new_member("lea")
  (gil, bea) = (landholder("Gil", [:low_garth]), landholder("Bea", [:birkrigg]))
  Club { lea, gil, bea, sue: signed_in("admin"), id: "" }
}

// Lea has asked for the larch round. Its first and last stretches are Gil's, and the two between
// are Bea's.
pub fn Club.new() -> Club { club_with_no_walk().with_new_walk() }

// ## What the leader sees

pub fn Club.walk(self) -> Details { @lea.send(Server.walks.details(@id)) }

pub fn version_of(user: TestClient, id: Str) -> Seen<Version> {
  Seen.of(user.send(Server.walks.details(id)).version)
}

pub fn Club.version(self) -> Seen<Version> { version_of(@lea, @id) }

pub fn gate_notes(shown: Details) -> List<Text> { shown.gates.filter_map(gate => gate.note) }

pub fn Club.permitted(self) -> List<Bool> { @walk().gates.map(it => it.crossing.is_permitted()) }

// A word for each stretch's answer. "approved" is by hand, and "standing" is by standing terms.
pub fn Club.answers(self) -> Text {
  words: List<Text> = @walk().gates.map(gate => match gate.crossing.answer {
    :approved(_) => if gate.crossing.is_by_standing_terms() { "standing" } else { "approved" }
    :waiting => "waiting"
    :offered(_) => "offered"
    :lapsed(_) => "lapsed"
    :declined(_) => "declined"
    :closed(reason) => "closed:{reason}"
  })

  words.join(" ")
}

pub const all_standing = "standing standing standing standing"

// ## What a leader does

// Asks for a walk, and returns its id.
pub fn proposed(
  leader: TestClient,
  wanted: Plan = larch_round(),
  title: Str = "Larch round",
) -> Text {
  leader.send(Server.planning.propose(Proposal { title, plan: wanted }))
}

pub fn Club.with_new_walk(self, wanted: Plan = larch_round()) -> Club {
  Club { ..self, id: proposed(@lea, wanted: wanted) }
}

// Strings the larch round together on the screen for a new walk.
pub fn Club.open_planner(self) -> BrowserTab {
  tab = @lea.open_tab("/plan")
  tab.type("Name of the walk", "Larch round")
  tab.type("Start", "09:00")
  tab.type("Walkers", "12")
  for stretch in larch_round().route.stretches() { tab.click("Add {stretch.title}") }
  tab
}

pub fn costing(lapsing: List<Stretch>, reopens_release: Bool = false) -> Cost {
  Cost { lapsing, reopens_release }
}

pub fn Club.changing(
  self,
  wanted: Plan,
  cost: Cost = costing([]),
  title: Str = "Larch round",
) -> calls.ExportCall<Proposal> {
  shown = @walk()
  was = Proposal { title: shown.title, plan: shown.plan }
  Server.planning.change(@id, cost, Edit.of(was, Proposal { title, plan: wanted }))
}

pub fn Club.change(self, wanted: Plan, cost: Cost = costing([]), title: Str = "Larch round") {
  _ = @lea.send(@changing(wanted, cost, title))
}

pub fn Club.starting_late(self, delay: Delay, cost: Cost = costing([])) -> calls.ExportCall<()> {
  Server.planning.start_late(@id, Seen.of(@walk().plan), delay, cost)
}

pub fn Club.start_late(self, delay: Delay, cost: Cost = costing([])) {
  @lea.send(@starting_late(delay, cost))
}

pub fn cancel_walk(user: TestClient, id: Str) {
  user.send(Server.walks.cancel(version_of(user, id)))
}

pub fn Club.cancel(self) { cancel_walk(@lea, @id) }

// ## What a landholder does

pub fn Club.holder(self, stretch: Stretch) -> TestClient {
  if stretch.holding is :low_garth { @gil } else { @bea }
}

pub fn Club.request(self, stretch: Stretch) -> Seen<Request> {
  Seen.of(@holder(stretch).send(Server.requests.one(@id, stretch)).request)
}

pub fn Club.approve(self, stretch: Stretch, approval: Approval) {
  @holder(stretch).send(Server.requests.approve(@request(stretch), approval))
}

pub fn Club.decline(self, stretch: Stretch, reason: Str) {
  @holder(stretch).send(Server.requests.decline(@request(stretch), reason))
}

// These leave 76, 19, 88 and 34 minutes to spare.
pub fn Club.approve_all(self) {
  @approve(:coffin_road, hours("08:00", "11:00", gate_note: "The padlock is 4471."))
  @approve(:larch_ride, hours("09:00", "10:30", max_party: 20))
  @approve(:charcoal_track, hours("10:00", "12:00", max_party: 12, gate_note: "Lift the latch."))
  @approve(:garth_meadows, hours("09:00", "11:30"))
}

// ## What the secretary does

pub fn Club.release(self) { @sue.send(Server.desk.release(@version())) }

pub fn Club.take_back(self) { @sue.send(Server.desk.take_back(@version())) }

pub fn Club.set_disabled(self, name: Str, is_disabled: Bool) {
  @sue.send(Server.people.set_disabled(id_of(@sue, name), is_disabled))
}

// The call that gives a holding to the person with this name, or to nobody.
pub fn Club.giving(self, holding: Holding, to: Str?) -> calls.ExportCall<Text?> {
  assigning(@sue, holding, to.map(name => id_of(@sue, name)))
}

pub fn Club.give(self, holding: Holding, to: Str?) { _ = @sue.send(@giving(holding, to)) }
