// Mail can arrive in any order, so each has to make sense whenever it's read.
import zone
import server/scenarios { TestClient, checkpoint, set_peer, wait }
import ../share/fraction { Fraction }
import ./declines
import ./helpers {
  Member, MillLane, ask_all, client_of, grant, mail_to, mill_lane, own_noes, plan, say_no, sell,
  shown_lot, undo,
}
import ./letters
import ./main { play, play_in }

with scenarios

// Waits until the next whole hour or minute, say, and returns that time in ms.
fn wait_for_round(period: Duration) -> Int {
  at = (checkpoint().at / period.ms() + 1) * period.ms()
  wait(Duration.from_ms(at - checkpoint().at))
  at
}

// The first is done at 10:00:00, while the relay defers all mail. It's back for the second, at
// 10:00:20, whose mail then comes first.
fn across_an_outage(first: fn(), second: fn()) {
  set_peer("smtp", :status(451))
  _ = wait_for_round(1h)
  first()
  _ = wait_for_round(20s)
  set_peer("smtp", :ok)
  second()
  wait(15m)
}

test "a sale's mail and its undo's each say when they were, and what their reader then held" {
  (sold, anns_rest, bos_total) = each(("1/2", "none", "5/6"), ("1/4", "1/4", "7/12"))
  play(() => {
    mill = mill_lane()
    _ = grant(mill, mill.ann, [:zoning], "2027-06-30")
    wait(30s)
    since = checkpoint()
    across_an_outage(() => sell(mill, "ann", "bo", sold), () => undo(mill))

    opening = "rita has recorded a transfer of a share of 12 Mill Lane (Parcel of 12 Mill Lane)."
    sale = """
      {opening}

      Kind of transfer: Sale
      From: ann
      To: bo
      Share of the whole lot: {sold}
      Date of the deed: 2027-03-01
      Recorded: 2027-03-01 at 10:00:00 UTC

      Just after this transfer, you held
      """
    undoing = """
      {opening} It undoes the transfer that was recorded on 2027-03-01 at 10:00:00 UTC.

      Kind of transfer: Correction
      From: bo
      To: ann
      Share of the whole lot: {sold}
      Date of the deed: 2027-03-01
      Recorded: 2027-03-01 at 10:00:20 UTC

      Just after this transfer, you held
      """
    news = if anns_rest == "none" {
      "The undone transfer had left you with none of it, so any letters and noes of yours from before then stay ended."
    } else {
      "Your letter of authority then spoke for this larger share."
    }

    closing = "\n\nSign in at https://app.example\n"
    expect mail_to("ann", since)
      == ["{undoing} 1/2 of the lot. {news}{closing}", "{sale} {anns_rest} of the lot.{closing}"]
    expect mail_to("bo", since)
      == ["{undoing} 1/3 of the lot.{closing}", "{sale} {bos_total} of the lot.{closing}"]
  })
}

test "the mail about a letter's granting, and that about its withdrawal, each say when" {
  play(() => {
    (mill, since) = (mill_lane(), checkpoint())
    across_an_outage(
      () => _ = grant(mill, mill.cy, [:zoning], "2027-06-30"),
      () => mill.cy.send(Server.letters.withdraw(mill.id, shown_lot(mill).letters[0].id)),
    )

    expect mail_to("rita", since) is [withdrawn, granted]
      and granted.starts_with("cy has granted")
      and granted.contains("When: 2027-03-01 at 10:00:00 UTC\n")
      and withdrawn.starts_with("cy has withdrawn")
      and withdrawn.contains("When: 2027-03-01 at 10:00:20 UTC\n")
  })
}

// ## Any history, with any outages

type Relay = works | defers | is_down

type Step =
  | sell(seller: Member, buyer: Member, is_all: Bool)
  | undo
  | grant_or_withdraw(Member)
  | say_no_or_take_back(Member)

type Steps = List<(Relay, Step)> where it.size <= 8

// What a mail has to say. It's known by `time`, since no two steps share one.
data Told { reader: Text, time: Text, facts: List<Text>, has_ended_letters: Bool = false }

data Sale { seller: Member, buyer: Member, twelfths: Int, time: Text }

data Model { twelfths: List<Int> = [6, 4, 2], undoable: Sale? = none, told: List<Told> = [] }

// The office is in Kathmandu, which is 5:45 ahead of UTC.
fn wait_for_next_step() -> Text {
  at = Moment.epoch() + Duration.from_ms(wait_for_round(7s))
  "{zone.format("%Y-%m-%d at %H:%M:%S", at + 345m)} +0545 (Asia/Kathmandu)"
}

// Takes the step on the server too.
fn Model.follow(edit self, mill: MillLane, job_id: Str, step: Step) {
  time = wait_for_next_step()
  match step {
    :sell(seller, buyer, is_all) => {
      held = copy @twelfths[Int(seller)]
      if held == 0 or seller == buyer { return }
      sale = Sale { seller, buyer, twelfths: if is_all { held } else { 1 }, time }
      sell(mill, seller.name, buyer.name, "{sale.twelfths}/12")
      @pass_share(sale, undone: none)
      @undoable = sale
    }
    :undo => {
      mistake = @undoable.take() else return
      undo(mill)
      @pass_share(Sale { ..mistake, seller: mistake.buyer, buyer: mistake.seller, time }, mistake)
    }
    :grant_or_withdraw(owner) => {
      if @twelfths[Int(owner)] == 0 { return }
      held = shown_lot(mill).letters.filter(it => it.owner_name == owner.name)
      if held.first_where(it => it.status is :in_force) is some(letter) {
        client_of(mill, owner).send(Server.letters.withdraw(mill.id, letter.id))
        @tell_rita(time, "{owner.name} has withdrawn")
      } else {
        _ = grant(mill, client_of(mill, owner), [:zoning], "2027-06-30")
        @tell_rita(time, "{owner.name} has granted")
      }
    }
    :say_no_or_take_back(owner) => {
      if @twelfths[Int(owner)] == 0 { return }
      client = client_of(mill, owner)
      if own_noes(mill, client).is_empty() {
        say_no(mill, client, job_id, [:plumbing])
        @tell_rita(time, "has said no")
      } else {
        client.send(Server.declines.take_back(mill.id, job_id, :plumbing))
        @tell_rita(time, "has taken back a no")
      }
    }
  }
}

fn Model.tell_rita(edit self, time: Str, fact: Str) {
  @told.push(Told { reader: "rita", time: "When: {time}\n", facts: [fact] })
}

fn Model.pass_share(edit self, sale: Sale, undone: Sale?) {
  had_nothing = @twelfths[Int(sale.buyer)] == 0
  @twelfths[Int(sale.seller)] -= sale.twelfths
  @twelfths[Int(sale.buyer)] += sale.twelfths
  for reader in [sale.seller, sale.buyer] {
    held: Text = match @twelfths[Int(reader)] {
      0 => "none"
      12 => "all"
      else => "{Fraction(@twelfths[Int(reader)], 12)}"
    }

    opening: Text = match undone {
      some(mistake) => "It undoes the transfer that was recorded on {mistake.time}.\n"
      none => "(Parcel of 12 Mill Lane).\n"
    }

    @told.push(Told {
      reader: reader.name,
      time: "Recorded: {sale.time}\n",
      facts: [opening, "Just after this transfer, you held {held} of the lot."],
      has_ended_letters: undone is not none and reader == sale.buyer and had_nothing,
    })
  }
}

fn compare_with_model(steps: [(Relay, Step)]) {
  play_in("Asia/Kathmandu", () => {
    mill = mill_lane()
    job_id = plan(mill, :plumbing, "2027-04-15")
    _ = ask_all(mill, job_id)
    wait(30s)
    since = checkpoint()
    var model = Model {}
    for (relay, step) in steps {
      response: scenarios.PeerResponse = match relay {
        :works => :ok
        :defers => :status(451)
        :is_down => :down
      }

      set_peer("smtp", response, optional: true)
      model.follow(mill, job_id, step)
    }

    set_peer("smtp", :ok, optional: true)
    wait(30m)
    for reader in ["ann", "bo", "cy", "rita"] {
      (mails, expected) = (mail_to(reader, since), model.told.filter(it => it.reader == reader))
      expect mails.size == expected.size
      for told in expected {
        found = mails.filter(text => text.contains(told.time))
        expect found.size == 1
        for fact in told.facts { expect found[0].contains(fact) }
        expect found[0].contains("stay ended") == told.has_ended_letters
        expect not found[0].contains(" now ")
      }
    }
  })
}

test "in whatever order mail arrives, each says when it happened and what was then true" (
  steps: Steps,
) {
  set_time_limit(5m)
  compare_with_model(steps)
}

test "that holds of each kind of mail, and of an undo that leaves its buyer with nothing" {
  compare_with_model([
    (:defers, :say_no_or_take_back(:bo)),
    (:works, :say_no_or_take_back(:bo)),
    (:is_down, :grant_or_withdraw(:bo)),
    (:defers, :sell(:cy, :bo, true)),
    (:works, :sell(:ann, :cy, false)),
    (:defers, :undo),
    (:works, :grant_or_withdraw(:bo)),
    (:defers, :sell(:ann, :bo, true)),
    (:works, :undo),
  ])
}
