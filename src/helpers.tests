// What the scenes share.
import calls { Edit, ExportCall, Seen }
import email { Email }
import test_tabs { BrowserTab, css }
import time { Date }
import server/scenarios { Checkpoint, TestClient, anonymous, checkpoint, last_as_reply, wait }
import ../share/fraction { share }
import ../share/kinds { FilingKind }
import ./account { mailed_code, signed_in }
import ./decline { Reason }
import ./declines
import ./filing { Work }
import ./filings
import ./job { Job, PlannedFiling }
import ./letter { Terms }
import ./letters { Wording }
import ./lot { Property }
import ./lots { FirstOwner, NewLot }
import ./people { agent }
import ./jobs { FilingDay, Plan, ShownJob }
import ./properties
import ./requests
import ./reset
import ./transfers { Deed }

// A scene starts on 2027-03-01.
pub fn day(text: Str) -> Date { Date.parse(text) else panic("a bad date") }

// Drawn histories count in days of March, and look at most this far ahead.
pub fn march(number: Int) -> Text { "2027-03-{number.zero_pad(2)}" }
pub type Days = Int where 0 <= it <= 2

pub fn email_of(name: Str) -> Email { Email.read("{name}@example.com") else panic("a bad name") }

pub fn new_lot(address: Str, shares: [(Str, Str)]) -> NewLot {
  var lot = NewLot { property: Property { address, parcel: "Parcel of {address}" }, owners: [] }
  for row, (name, text) in shares {
    lot.owners.push(FirstOwner { row, name, email: email_of(name), share: share(text) })
  }

  lot
}

// Follows the invitation that they were mailed, and signs them in.
pub fn accepted(name: Str, since: Checkpoint) -> TestClient {
  anonymous().send(Server.reset.set_password(mailed_code(name, since), "a-password"))
  signed_in(name)
}

// The text of each mail that they've been sent.
pub fn mail_to(name: Str, since: Checkpoint) -> List<Text> {
  wait(30s)
  sent = since.outgoing_calls("MAIL {name}@example.com")
  List.filled_by(sent.size, i => Text(last_as_reply(sent[..i + 1]).body))
}

// What each mail says that its reader held.
pub fn holdings_in(mails: [Text]) -> List<Text> {
  mails.filter_map(text => some(Text(try text.cut_text("you held ").1?.cut(' ').0)))
}

pub type MillLane {
  pub id: Text,
  pub rita: TestClient,
  pub ann: TestClient,
  pub bo: TestClient,
  pub cy: TestClient,
}

// Rita is the agent for a lot of which Ann owns a half, Bo a third and Cy a sixth, unless it's
// given other shares. Each owner has signed in. Without a share for Cy, Bo stands in for him.
pub fn mill_lane(
  shares: [(Str, Str)] = [("cy", "1/6"), ("ann", "1/2"), ("bo", "1/3")],
  address: Str = "12 Mill Lane",
) -> MillLane {
  (rita, since) = (agent("rita"), checkpoint())
  id = rita.send(Server.lots.add(new_lot(address, shares)))
  (ann, bo) = (accepted("ann", since), accepted("bo", since))
  cy = if shares.any(it => it.0 == "cy") { accepted("cy", since) } else { copy bo }
  MillLane { id, rita, ann, bo, cy }
}

// The people whom a test can draw. Di has no account at first, so only a member has a client.
pub type Person = ann | bo | cy | di
pub type Member = Person where it is not :di
pub const members: List<Member> = [:ann, :bo, :cy]

pub fn client_of(mill: MillLane, member: Member) -> TestClient {
  [copy mill.ann, copy mill.bo, copy mill.cy][Int(member)]
}

// Rita records another lot. The same people come with it, whether or not they own any of it.
pub fn another_lot(mill: MillLane, address: Str, shares: [(Str, Str)]) -> MillLane {
  MillLane { ..mill, id: mill.rita.send(Server.lots.add(new_lot(address, shares))) }
}

pub fn shown_lot(mill: MillLane) -> lots.ShownLot { mill.rita.send(Server.lots.one(mill.id)) }

pub fn shares(mill: MillLane) -> Text {
  shown_lot(mill).owners.map(owner => "{owner.name} {owner.share}").join(", ")
}

pub fn owner_id(mill: MillLane, name: Str) -> Text {
  shown_lot(mill).owners.first_where(owner => owner.name == name)?.id else panic("not an owner")
}

pub fn sale(mill: MillLane, seller: Str, buyer: Str, sold: Str) -> Deed {
  Deed {
    kind: :sale,
    seller_id: owner_id(mill, seller),
    buyer_name: buyer,
    buyer_email: email_of(buyer),
    share: share(sold),
    dated: day("2027-03-01"),
  }
}

pub fn record_deed(mill: MillLane, deed: Deed) {
  seen = Seen.of(Int(shown_lot(mill).transfers.size))
  mill.rita.send(Server.transfers.record(mill.id, seen, deed))
}

pub fn sell(mill: MillLane, seller: Str, buyer: Str, sold: Str) {
  record_deed(mill, sale(mill, seller, buyer, sold))
}

// The call that Rita's screen would send, if she opened it now.
pub fn undoing(mill: MillLane) -> ExportCall<()> {
  Server.transfers.undo(mill.id, Seen.of(Int(shown_lot(mill).transfers.size)))
}

pub fn undo(mill: MillLane) { mill.rita.send(undoing(mill)) }

// The call that this person's screen would send, if they owned a share under their account's name.
pub fn granting(
  mill: MillLane,
  owner: TestClient,
  kinds: [FilingKind],
  until: Str,
) -> ExportCall<Text> {
  wording = Wording {
    owner_name: owner.send(Server.account.me()).name,
    agent_name: mill.rita.send(Server.account.me()).name,
    property: shown_lot(mill).property,
  }

  Server.letters.grant(mill.id, Seen.of(wording), Terms { kinds, until: day(until) })
}

// Returns the letter's id.
pub fn grant(mill: MillLane, owner: TestClient, kinds: [FilingKind], until: Str) -> Text {
  owner.send(granting(mill, owner, kinds, until))
}

pub fn work(kind: FilingKind, planned_for: Str) -> Work {
  Work { title: "Rear extension", kind, planned_for: day(planned_for) }
}

pub fn job_of(filings: [(FilingKind, Str)]) -> Job {
  Job {
    title: "Rear extension",
    filings: Map.of(filings, ((kind, on)) => (kind, PlannedFiling { planned_for: day(on) })),
  }
}

pub fn plan_of(filings: [(FilingKind, Str)]) -> Plan {
  Plan {
    title: "Rear extension",
    filings: filings.map(((kind, on)) => FilingDay { kind, planned_for: day(on) }),
  }
}

// These three return the job's id.
pub fn plan_job(mill: MillLane, filings: [(FilingKind, Str)]) -> Text {
  mill.rita.send(Server.jobs.add(mill.id, plan_of(filings)))
}

pub fn plan(mill: MillLane, kind: FilingKind, planned_for: Str) -> Text {
  plan_job(mill, [(kind, planned_for)])
}

pub fn rear_extension(mill: MillLane) -> Text {
  plan_job(mill, [
    (:alteration, "2027-03-15"), (:plumbing, "2027-04-15"), (:electrical, "2027-05-10"),
  ])
}

pub const all_three: List<FilingKind> = [:alteration, :plumbing, :electrical]

pub fn shown_job(mill: MillLane, id: Str) -> ShownJob {
  :planned(shown) = mill.rita.send(Server.filings.one(mill.id, id)) else panic("it has ended")
  shown
}

pub fn replan(mill: MillLane, id: Str, filings: [(FilingKind, Str)]) {
  change = Edit.of(shown_job(mill, id).plan, plan_of(filings))
  _ = mill.rita.send(Server.jobs.update(mill.id, id, change))
}

pub fn totals(mill: MillLane, id: Str) -> Text {
  shown_job(mill, id).support.filings.map(it => "{it.behind}").join(" ")
}

// How each filing reads, and then the job.
pub fn readings(mill: MillLane, id: Str) -> List<Text> {
  support = shown_job(mill, id).support
  support.filings.map(it => Text(it.readiness.label)) + [Text(support.readiness.label)]
}

pub fn suggested_for(mill: MillLane, id: Str) -> Text {
  shown_job(mill, id).support.owners.filter(it => it.is_suggested).map(it => it.name).join(" ")
}

pub fn ask_all(mill: MillLane, id: Str) -> Int {
  mill.rita.send(Server.requests.ask_all(mill.id, id))
}

pub fn say_no(
  mill: MillLane,
  owner: TestClient,
  id: Str,
  declined: [FilingKind],
  reason: Reason = "",
) {
  owner.send(Server.declines.add(mill.id, id, declined, reason))
}

pub fn own_noes(mill: MillLane, owner: TestClient) -> List<FilingKind> {
  stake = owner.send(Server.properties.one(mill.id)).stake else return []
  FilingKind.all.filter(kind => stake.declines.any(no => no.kind == kind))
}

// The kinds on each of their cards for the lot.
pub fn cards(mill: MillLane, owner: TestClient) -> List<Text> {
  stake = owner.send(Server.properties.one(mill.id)).stake else return []
  stake.requests.map(card => kinds.labels(card.filings.map(it => it.kind)))
}

// The kinds that each request which they've been mailed names.
pub fn requests_to(name: Str, since: Checkpoint) -> List<Text> {
  mail_to(name, since).filter(text => text.contains("asks for your letter")).map(text => {
    named = text.lines().map(line => line.cut_text(" filing, planned for "))
    named.filter(it => it.1 is not none).map(it => Text(it.0)).join(", ")
  })
}

// The call that Rita's screen would send, if she opened it now. With no kind, it's for the job's
// earliest filing.
pub fn recording(mill: MillLane, id: Str, kind: FilingKind? = none) -> ExportCall<Text> {
  proposal = shown_job(mill, id).proposals.first_where(it => kind is none or it.work.kind == kind)
    else panic("the job has no such filing")
  Server.filings.record(mill.id, id, proposal.work.kind, Seen.of(proposal), "B-1042")
}

// Leaves something in each list: Ann and Bo grant every kind and Rita files on that, Bo withdraws,
// Cy sells Bo this share, and Cy says no to part of a job that he and Bo have been asked about.
pub fn fill_every_list(mill: MillLane, sold: Str) {
  _ = grant(mill, mill.ann, FilingKind.all, "2027-03-31")
  bos_letter = grant(mill, mill.bo, FilingKind.all, "2027-06-30")
  _ = mill.rita.send(recording(mill, plan(mill, :zoning, "2027-03-15")))
  mill.bo.send(Server.letters.withdraw(mill.id, bos_letter))
  record_deed(mill, Deed { ..sale(mill, "cy", "bo", sold), dated: day("2027-02-20") })
  id = rear_extension(mill)
  _ = ask_all(mill, id)
  say_no(mill, mill.cy, id, [:plumbing])
}

// The address of each screen that shows this lot, with someone who can open it.
pub fn every_screen(mill: MillLane) -> List<(TestClient, Text)> {
  lot = shown_lot(mill)
  var agents: List<Text> = ["/", "/lots", "/filings"]
  for tab in ["owners", "letters", "planned", "recorded", "transfers"] {
    agents.push("/lots/{mill.id}?tab={tab}")
  }

  for job in lot.jobs { agents.push("/filings/{mill.id}/{job.id}") }
  for filed in lot.filings { agents.push("/filings/{mill.id}/{filed.id}") }
  for letter in lot.letters { agents.push("/letters/{mill.id}/{letter.id}") }

  var screens = agents.map(address => (copy mill.rita, copy address))
  for owner in [copy mill.ann, copy mill.bo, copy mill.cy] {
    screens.push((owner, "/"))
    screens.push((owner, "/properties/{mill.id}"))
  }

  screens
}

pub fn own_page(mill: MillLane, owner: TestClient) -> BrowserTab {
  owner.open_tab("/properties/{mill.id}")
}

pub fn transfers_tab(mill: MillLane) -> BrowserTab {
  mill.rita.open_tab("/lots/{mill.id}?tab=transfers")
}

// Each row of the screen's one table, with a bar between its cells.
pub fn table_rows(tab: BrowserTab) -> List<Text> {
  tab.texts(css("tbody td")).chunks(tab.count(css("thead th"))).map(cells => cells.join(" | "))
}

pub fn says(tab: BrowserTab, text: Str) -> Bool { tab.has_text(css("body"), text) }
