// Compares a job with a plain model of the rules in NOTES.md, through any history.
import server/scenarios { TestClient, checkpoint, wait }
import ../share/fraction { Fraction }
import ../share/kinds { FilingKind }
import ./declines
import ./helpers {
  Days, Member, MillLane, ask_all, cards, client_of, grant, mail_to, march, members, mill_lane,
  own_noes, owner_id, plan_job, readings, recording, replan, requests_to, say_no, sell, shown_job,
  shown_lot, suggested_for, totals, undo,
}
import ./letters
import ./main { play }
import ./requests

with scenarios

type Kind = FilingKind where it is :alteration | :electrical | :plumbing
type Kinds = one(Kind) | two(Kind, Kind) | all

type Step =
  | sell_a_sixth(Member, Member)
  | sell_all(Member, Member)
  | undo
  | grant(Member, Kinds, Days)
  | withdraw_newest(Member)
  | ask(Member)
  | ask_all
  | decline(Member, Kinds)
  | take_back(Member, Kind)
  | plan_for(Kind, Days)
  | remove(Kind)
  | record(Kind)
  | next_day

type Steps = List<Step> where it.size <= 16

data ModelLetter { id: Text, kinds: List<Kind>, last_day: Int }

// It knows nothing of tenures, and just forgets the letters and noes of someone who has sold up.
data Owner {
  who: Member,
  id: Text,
  sixths: Int,
  letters: List<ModelLetter> = [],
  noes: List<Kind> = [],
  asked: List<Kind> = [],
  asked_on: Int = 0,
  requests: List<Text> = [],
}

// Days are counted in March. `earlier_sixths` are from before the latest sale, until it's undone.
data Model {
  id: Text,
  owners: List<Owner>,
  days: Map<Kind, Int>,
  today: Int = 1,
  answers: Int = 0,
  earlier_sixths: List<Int>? = none,
}

fn Kinds.list(self) -> List<Kind> {
  match self {
    :one(kind) => [kind]
    :two(first, second) => [first, second]
    :all => [:alteration, :electrical, :plumbing]
  }
}

fn named(listed: [Kind]) -> Text { listed.map(kind => Text(kind.label)).join(", ") }

fn Owner.covers(self, kind: Kind, day: Int) -> Bool {
  @letters.any(it => it.kinds.has(kind) and day <= it.last_day)
}

fn Model.kinds(self) -> List<Kind> {
  @days.keys().sorted_by(kind => (@days.get(kind) else 0, Int(kind)))
}

fn Model.day_of(self, kind: Kind) -> Int { max(@today, @days.get(kind) else panic("it's planned")) }

fn Model.behind(self, kind: Kind, day: Int) -> Int {
  @owners.filter(it => it.covers(kind, day)).sum(it => it.sixths)
}

fn Model.is_blocked(self, kind: Kind) -> Bool {
  @owners
      .filter(it => it.noes.has(kind) and not it.covers(kind, @day_of(kind)))
      .sum(it => it.sixths)
    >= 3
}

fn Model.reading(self, kind: Kind) -> Text {
  if @behind(kind, @day_of(kind)) > 3 { return "Ready to file" }
  if @behind(kind, @today) > 3 { return "File sooner" }
  if @is_blocked(kind) { "Out of reach" } else { "Not enough" }
}

fn Model.worth_asking(self, owner: Owner) -> List<Kind> {
  @kinds().filter(kind => {
    owner.sixths > 0 and not owner.noes.has(kind) and not owner.covers(kind, @day_of(kind))
  })
}

fn Model.card(self, owner: Owner) -> List<Kind> {
  @worth_asking(owner).filter(it => owner.asked.has(it))
}

// The places of those who are worth asking, with the largest first.
fn Model.listed(self) -> List<Int> {
  [0, 1, 2].filter(i => not @worth_asking(@owners[i]).is_empty()).sorted_by(i => -@owners[i].sixths)
}

fn Model.if_agreed(self, i: Int) -> Model {
  var supposed = copy self
  supposed.owners[i].letters.push(ModelLetter {
    id: "",
    kinds: @worth_asking(@owners[i]),
    last_day: 99,
  })

  supposed
}

fn Model.suggested(self) -> Text {
  var supposed = copy self, names = List<Text>()
  for i in @listed() {
    would_add = @worth_asking(@owners[i]).any(kind => {
      not @is_blocked(kind) and supposed.behind(kind, @day_of(kind)) <= 3
    })

    if would_add {
      names.push(@owners[i].who.name)
      supposed = supposed.if_agreed(i)
    }
  }

  names.join(" ")
}

fn Model.is_ready(self) -> Bool { @kinds().all(kind => @reading(kind) == "Ready to file") }

fn Model.ask(edit self, i: Int) -> Bool {
  asked = @worth_asking(@owners[i])
  if asked.is_empty() or @owners[i].asked_on == @today { return false }
  @owners[i].asked_on = @today
  @owners[i].asked.extend(asked)
  @owners[i].requests.push(named(asked))
  true
}

fn Model.sell(edit self, mill: MillLane, seller: Int, buyer: Int, sixths: Int) {
  if seller == buyer or @owners[seller].sixths == 0 { return }
  sell(mill, @owners[seller].who.name, @owners[buyer].who.name, "{sixths}/6")
  @earlier_sixths = @owners.map(it => it.sixths)
  @owners[seller].sixths -= sixths
  @owners[buyer].sixths += sixths
  @owners[seller].forget_if_gone()
}

fn Owner.forget_if_gone(edit self) {
  if @sixths == 0 {
    @letters = []
    @noes = []
  }
}

fn Model.undo(edit self, mill: MillLane) {
  earlier = @earlier_sixths.take() else return
  undo(mill)
  for i, edit owner in @owners {
    owner.sixths = earlier[i]
    owner.forget_if_gone()
  }
}

fn Model.take_off(edit self, kind: Kind) {
  _ = @days.swap_remove(kind)
  for edit owner in @owners { owner.asked.retain(it => it != kind) }
}

fn Model.planned(self) -> List<(FilingKind, Text)> { @days.map((kind, day) => (kind, march(day))) }

// Takes the step on the server too. The job's last filing is never taken off.
fn Model.follow(edit self, mill: MillLane, step: Step) {
  match step {
    :sell_a_sixth(seller, buyer) => @sell(mill, Int(seller), Int(buyer), 1)
    :sell_all(seller, buyer) => @sell(mill, Int(seller), Int(buyer), @owners[Int(seller)].sixths)
    :undo => @undo(mill)
    :grant(who, chosen, days) => {
      granted = chosen.list()
      (owner, last_day) = (copy @owners[Int(who)], @today + days)
      if owner.sixths == 0 or granted.all(kind => owner.covers(kind, last_day)) { return }
      id = grant(mill, client_of(mill, who), granted.map(it => it), march(last_day))
      @owners[Int(who)].letters.push(ModelLetter { id, kinds: granted, last_day })
    }
    :withdraw_newest(who) => {
      newest = @owners[Int(who)].letters.pop() else return
      client_of(mill, who).send(Server.letters.withdraw(mill.id, newest.id))
    }
    :ask(who) => {
      reply = mill.rita.post_call(Server.requests.ask(mill.id, @id, @owners[Int(who)].id))
      expect outcome(reply) == @ask(Int(who))
    }
    :ask_all => {
      var count = 0
      for i in 0..3 {
        if @ask(i) { count += 1 }
      }

      expect ask_all(mill, @id) == count
    }
    :decline(who, chosen) => {
      (owner, declined) = (copy @owners[Int(who)], chosen.list())
      is_allowed = declined.all(kind => @card(owner).has(kind))
      call = Server.declines.add(mill.id, @id, declined.map(it => it), "")
      expect outcome(client_of(mill, who).post_call(call)) == is_allowed
      if is_allowed {
        @owners[Int(who)].noes.extend(declined)
        @answers += 1
      }
    }
    :take_back(who, kind) => {
      edit owner = @owners[Int(who)]
      had_declined = owner.noes.has(kind)
      expect outcome(client_of(mill, who).post_call(Server.declines.take_back(mill.id, @id, kind)))
        == had_declined
      owner.noes.retain(it => it != kind)
      if had_declined { @answers += 1 }
    }
    :plan_for(kind, days) => {
      @days[kind] = @today + days
      replan(mill, @id, @planned().map(it => (it.0, it.1[..])))
    }
    :remove(kind) => if @days.size > 1 {
      @take_off(kind)
      replan(mill, @id, @planned().map(it => (it.0, it.1[..])))
    }
    :record(kind) => if @days.size > 1 and @days.has(kind) {
      has_enough = @behind(kind, @today) > 3
      expect outcome(mill.rita.post_call(recording(mill, @id, kind: kind))) == has_enough
      if has_enough { @take_off(kind) }
    }
    :next_day => {
      wait(24h)
      @today += 1
    }
  }
}

// Whether a call was accepted. A refusal has to be the mutation's own, and not a broken rule's.
fn outcome(reply: scenarios.Reply) -> Bool {
  expect reply.status() is 200 | 204 | 400 | 404
  reply.status() < 300
}

fn Model.compare(self, mill: MillLane) {
  expect totals(mill, @id)
    == @kinds().map(it => "{Fraction(@behind(it, @day_of(it)), 6)}").join(" ")
  each_reads = @kinds().map(kind => @reading(kind))
  worst_first: List<Text> = ["Out of reach", "Not enough", "File sooner", "Ready to file"]
  expect readings(mill, @id) == each_reads + worst_first.filter(it => each_reads.has(it))[..1]
  expect suggested_for(mill, @id) == @suggested()

  hides_some = each_reads.has("Out of reach") or each_reads.has("Not enough")
  expect kinds.labels(shown_lot(mill).jobs[0].recordable)
    == named(@kinds().filter(kind => hides_some and @behind(kind, @today) > 3))

  shown = shown_job(mill, @id)
  expect shown.support.owners.filter(it => not it.to_ask.is_empty()).map(it => {
    "{it.name}: {kinds.labels(it.to_ask.map(item => item.kind))}, {it.is_enough}"
  })
    == @listed().map(i => {
      is_enough = not @is_ready() and @if_agreed(i).is_ready()
      "{@owners[i].who.name}: {named(@worth_asking(@owners[i]))}, {is_enough}"
    })

  for owner in @owners {
    client = client_of(mill, owner.who)
    expect cards(mill, client) == [named(@card(owner))].filter(it => not it.is_empty())
    noes = Set.of(owner.noes).keys().sorted_by(kind => Int(kind))
    expect kinds.labels(own_noes(mill, client)) == named(noes)
    theirs = shown.declines.filter(it => it.owner == owner.who.name).sorted_by(it => Int(it.kind))
    expect theirs.map(it => "{it.kind.label} {it.is_set_aside}")
      == noes.map(it => "{it.label} {@days.has(it) and owner.covers(it, @day_of(it))}")
  }
}

fn compare_with_model(steps: [Step]) {
  mill = mill_lane()
  var model = Model {
    id: plan_job(mill, [
      (:alteration, "2027-03-01"), (:plumbing, "2027-03-02"), (:electrical, "2027-03-03"),
    ]),
    owners: members.map(who => Owner {
      who,
      id: owner_id(mill, who.name),
      sixths: [3, 2, 1][Int(who)],
    }),
    days: Map(),
  }

  model.days[:alteration] = 1
  model.days[:plumbing] = 2
  model.days[:electrical] = 3
  since = checkpoint()
  for step in steps {
    model.follow(mill, step)
    model.compare(mill)
  }

  for owner in model.owners { expect requests_to(owner.who.name, since) == owner.requests }
  expect mail_to("rita", since).count(text => text.contains(", an owner of ")) == model.answers
}

test "after any history, a job's advice, cards, noes and mail agree with a plain model" (
  steps: Steps,
) {
  set_time_limit(5m)

  // With these first, most steps have a request, a letter or a no to act on.
  first: List<Step> = [
    :ask_all,
    :grant(:ann, :two(:alteration, :electrical), 1),
    :grant(:cy, :two(:alteration, :electrical), 2),
    :decline(:ann, :one(:electrical)),
    :decline(:bo, :one(:plumbing)),
  ]
  play(() => compare_with_model(first + steps))
}

test "a no outlasts its filing's being recorded, and isn't set aside once that's overdue" {
  play(() => compare_with_model([
    :ask_all,
    :decline(:ann, :two(:alteration, :plumbing)),
    :grant(:ann, :two(:alteration, :plumbing), 1),
    :grant(:cy, :one(:alteration), 0),
    :record(:alteration),
    :plan_for(:alteration, 2),
    :next_day,
    :next_day,
    :ask(:ann),
    :take_back(:ann, :alteration),
    :sell_all(:ann, :bo),
    :sell_a_sixth(:bo, :ann),
  ]))
}

test "an undo keeps the answers of whoever has owned a share throughout, and nobody else's" {
  play(() => compare_with_model([
    :ask_all,
    :decline(:ann, :one(:plumbing)),
    :grant(:ann, :one(:alteration), 2),
    :sell_a_sixth(:ann, :bo),
    :grant(:bo, :all, 2),
    :undo,
    :sell_all(:ann, :cy),
    :undo,
    :sell_all(:cy, :bo),
    :sell_a_sixth(:bo, :cy),
    :decline(:cy, :one(:electrical)),
    :grant(:cy, :one(:plumbing), 2),
    :undo,
    :sell_a_sixth(:bo, :cy),
  ]))
}
