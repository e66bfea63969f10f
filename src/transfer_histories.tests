// Plays drawn histories of a lot's transfers and letters, and compares what each person is told
// with a plain model.
import test_tabs
import server/scenarios { Checkpoint, TestClient, checkpoint, wait }
import ../share/fraction { Fraction }
import ../share/kinds { LetterStatus, TransferKind }
import ./helpers {
  Days, Member, MillLane, Person, client_of, day, email_of, grant, mail_to, march, members,
  mill_lane, owner_id, record_deed, says, shown_lot, table_rows, undo,
}
import ./letters
import ./main { play }
import ./properties
import ./transfers { Deed }

with scenarios, test_tabs

type Twelfths = Int where 1 <= it <= 5

// Di never signs in.
type Step =
  | sell(Person, Person, Twelfths)
  | sell_all(Person, Person)
  | undo
  | grant(Member, Days)
  | withdraw_newest(Member)
  | next_day

type Steps = List<Step> where it.size <= 12

// Days are those of March.
data ModelLetter {
  id: Text,
  owner: Person,
  last_day: Int,
  is_withdrawn: Bool = false,
  sold_on: Int? = none,
}

// Only an undo makes a correction here.
data ModelTransfer {
  kind: TransferKind,
  seller: Person,
  buyer: Person,
  twelfths: Int,
  recorded_on: Int,
  is_undone: Bool = false,
}

data Model {
  twelfths: List<Int> = [6, 4, 2, 0],
  letters: List<ModelLetter> = [],
  transfers: List<ModelTransfer> = [],
  today: Int = 1,
}

fn ModelLetter.lasts_to(self, on_day: Int) -> Bool {
  not @is_withdrawn and @sold_on is none and on_day <= @last_day
}

// Takes the step on the server too.
fn Model.follow(edit self, mill: MillLane, step: Step) {
  match step {
    :sell(seller, buyer, twelfths) => @sell(mill, seller, buyer, twelfths)
    :sell_all(seller, buyer) => @sell(mill, seller, buyer, @twelfths[Int(seller)])
    :undo => @undo(mill)
    :grant(owner, days) => {
      last_day = @today + days
      if @twelfths[Int(owner)] == 0 { return }
      if @letters.any(it => it.owner == owner and it.lasts_to(last_day)) { return }
      id = grant(mill, client_of(mill, owner), [:zoning], march(last_day))
      @letters.push(ModelLetter { id, owner, last_day })
    }
    :withdraw_newest(owner) => {
      at = @letters.find_last_where(it => it.owner == owner and it.lasts_to(@today)) else return
      client_of(mill, owner).send(Server.letters.withdraw(mill.id, @letters[at].id))
      @letters[at].is_withdrawn = true
    }
    :next_day => {
      wait(24h)
      @today += 1
    }
  }
}

fn Model.sell(edit self, mill: MillLane, seller: Person, buyer: Person, twelfths: Int) {
  held = copy @twelfths[Int(seller)]
  if held == 0 { return }

  deed = Deed {
    kind: :gift,
    seller_id: owner_id(mill, seller.name),
    buyer_name: buyer.name,
    buyer_email: email_of(buyer.name),
    share: Fraction(twelfths, 12),
    dated: day("2027-02-10"),
  }

  since = checkpoint()
  if seller == buyer or twelfths > held {
    expect record_deed(mill, deed) fails e and e.kind is :invalid
    check_no_mail(since)
  } else {
    record_deed(mill, deed)
    @pass_share(ModelTransfer { kind: :gift, seller, buyer, twelfths, recorded_on: @today }, since)
  }
}

fn Model.undo(edit self, mill: MillLane) {
  since = checkpoint()
  if @transfers.last()?.kind != TransferKind.gift {
    expect undo(mill) fails e and e.kind is :invalid
    check_no_mail(since)
    return
  }

  undo(mill)
  @transfers[@transfers.size - 1].is_undone = true
  ModelTransfer { seller, buyer, twelfths, .. } = copy @transfers[@transfers.size - 1]
  back = ModelTransfer {
    kind: :correction,
    seller: buyer,
    buyer: seller,
    twelfths,
    recorded_on: @today,
  }

  @pass_share(back, since)
}

fn check_no_mail(since: Checkpoint) {
  for reader in Person.all { expect mail_to(reader.name, since).is_empty() }
}

fn Model.pass_share(edit self, transfer: ModelTransfer, since: Checkpoint) {
  ModelTransfer { seller, buyer, twelfths, .. } = transfer
  @transfers.push(transfer)
  @twelfths[Int(seller)] -= twelfths
  @twelfths[Int(buyer)] += twelfths
  has_left = @twelfths[Int(seller)] == 0
  for edit letter in @letters {
    if letter.owner == seller and has_left and letter.sold_on is none { letter.sold_on = @today }
  }

  for reader in Person.all {
    mails = mail_to(reader.name, since)
    if reader != seller and reader != buyer {
      expect mails.is_empty()
    } else {
      @check_mail(mails, reader, transfer)
    }
  }
}

fn Model.check_mail(self, mails: [Text], reader: Person, transfer: ModelTransfer) {
  ModelTransfer { kind, seller, buyer, twelfths, .. } = transfer
  expect mails.count(it => it.contains("/reset#")) == if reader is :di { 1 } else { 0 }
  notices = mails.filter(it => not it.contains("/reset#"))
  expect notices.size == 1

  (text, held) = (notices[0], @twelfths[Int(reader)])
  holding: Text = if held == 0 {
    "none"
  } else if held == 12 {
    "all"
  } else {
    "{Fraction(held, 12)}"
  }

  for fact in [
    "rita has recorded",
    "12 Mill Lane",
    ": {kind.label}\n",
    "From: {seller.name}\n",
    "To: {buyer.name}\n",
    ": {Fraction(twelfths, 12)}\n",
    ": 2027-02-10\n",
    "Just after this transfer, you held {holding} of the lot.",
  ] {
    expect text.contains(fact)
  }

  has_letter = @letters.any(it => it.owner == reader and it.lasts_to(@today))
  had_left = kind is :correction and reader == buyer and held == twelfths
  expect text.contains("letter of authority") == (reader != seller and has_letter)
  expect text.contains("stay ended") == had_left
  expect text.contains("letter") == (had_left or (reader != seller and has_letter))
  expect not text.contains("@")
}

// A letter is known by whatever ended it first.
fn ModelLetter.status_on(self, today: Int) -> LetterStatus {
  if @is_withdrawn { return :withdrawn }
  for number in 1..=today {
    if number > @last_day { return :expired }
    if @sold_on == number { return :sold }
  }

  :in_force
}

fn Model.check_letters(self, mill: MillLane) {
  expect shown_lot(mill).letters.map(it => it.status) == @letters.map(it => it.status_on(@today))
  for letter in @letters {
    (owner, expected) = (client_of(mill, letter.owner), letter.status_on(@today))
    for reader in [copy owner, copy mill.rita] {
      expect reader.send(Server.letters.one(mill.id, letter.id)).status == expected
    }

    listed = owner.send(Server.properties.one(mill.id)).letters
    expect listed.first_where(it => it.id == letter.id)?.status == expected
    if letter.sold_on is not none and not letter.is_withdrawn {
      expect owner.send(Server.letters.withdraw(mill.id, letter.id)) fails e
        and e.message.contains("expired") == (expected is :expired)
    }
  }
}

fn Model.check_page(self, mill: MillLane, reader: Member) {
  rows = @transfers.reversed().filter(it => it.seller == reader or it.buyer == reader).map(it => {
    share = Fraction(it.twelfths, 12)
    mark = if it.is_undone { " Undone" } else { "" }
    "{it.kind.label}{mark} | {it.seller.name} | {it.buyer.name} | {share} | Feb 10, 2027 | Mar {it.recorded_on}, 2027"
  })

  tab = client_of(mill, reader).open_tab("/")
  tab.click("12 Mill Lane")
  expect if rows.is_empty() { not says(tab, "Gift") } else { table_rows(tab) == rows }
  expect tab.is_visible("Who owns it") == (@twelfths[Int(reader)] > 0)
  expect not client_of(mill, reader).post_call(Server.properties.one(mill.id)).contains("@")
}

fn compare_with_model(steps: [Step]) {
  play(() => {
    mill = mill_lane()
    var model = Model {}
    for step in steps {
      model.follow(mill, step)
      model.check_letters(mill)
    }

    for reader in members { model.check_page(mill, reader) }
  })
}

test "in any history, each person is told of just their own transfers, and what ended each letter" (
  steps: Steps,
) {
  set_time_limit(5m)

  // With these from the start, most transfers meet a letter.
  first: List<Step> = [:grant(:bo, 0), :grant(:cy, 1)]
  compare_with_model(first + steps)
}

test "a letter that was withdrawn, has expired or ended with a sale doesn't speak for a purchase" {
  ending: Step = each(:withdraw_newest(:cy), :next_day, :sell_all(:cy, :di))
  compare_with_model([:grant(:cy, 0), ending, :sell(:bo, :cy, 1), :sell(:ann, :cy, 1)])
}

test "each letter goes by the sale that ended its own tenure, and not by another" {
  compare_with_model([
    :grant(:cy, 0),
    :sell(:cy, :ann, 1),
    :next_day,
    :sell_all(:cy, :bo),
    :sell(:bo, :cy, 3),
    :grant(:cy, 0),
    :sell(:ann, :cy, 1),
    :sell_all(:cy, :di),
    :next_day,
    :sell(:di, :cy, 1),
    :grant(:cy, 0),
    :next_day,
    :sell_all(:cy, :ann),
    :sell_all(:di, :cy),
    :grant(:cy, 0),
  ])
}

test "an undo is told of as any transfer is, whether it ends an owner's tenure or starts one" {
  compare_with_model([
    :undo,
    :grant(:ann, 2),
    :grant(:cy, 1),
    :sell(:ann, :di, 2),
    :undo,
    :undo,
    :sell_all(:cy, :bo),
    :next_day,
    :undo,
    :grant(:cy, 0),
    :sell_all(:bo, :di),
    :sell(:ann, :bo, 1),
    :grant(:bo, 1),
    :undo,
  ])
}
