// These tests break each rule in `State.rules` on purpose. The mutations never do, so nothing else
// would notice if a rule were weakened or removed.
import ../share/fraction { share }
import ../share/kinds { FilingKind }
import ./helpers { day, job_of, work }
import ./letter { letter_from }
import ./ownership { owned_by, person }
import ./tally { Tally }

fn sale(seller: Name, buyer: Name, sold: Str) -> lot.Transfer {
  lot.Transfer {
    kind: :sale,
    seller: person(seller),
    buyer: person(buyer),
    share: share(sold),
    dated: day("1970-01-01"),
    recorded_at: Moment.epoch(),
  }
}

fn new_lot() -> Lot {
  property = lot.Property { address: "12 Mill Lane", parcel: "7" }
  Lot { property, ownership: owned_by([("ann", "1/2"), ("bo", "1/2")]) }
}

// Ann has a half, Bo a third and Cy a sixth.
fn sample_lot() -> Lot { new_lot().after(sale("bo", "cy", "1/6")) }

const elm_row = lot.Property { address: "Elm Row", parcel: "7" }

fn sample_letter(name: Name) -> Letter { letter_from(name, [:zoning], "1970-01-01") }

fn put_letter(edit db: State, owner_id: Str, letter: Letter) {
  db.letters.put(("lot", letter.id), Private(owner_id, letter))
}

fn withdrawn(letter: Letter) -> Letter { Letter { ..letter, withdrawn_at: Moment.epoch() } }

fn cys_letter() -> Letter { Letter { ..sample_letter("cy"), tenure: 1 } }

fn filing_on(letters: [Letter], lot: Lot = sample_lot()) -> Filing {
  filed_on = day("1970-01-01")
  Filing {
    work: work(:zoning, "1970-01-01"),
    reference: "",
    property: lot.property,
    agent_name: "rita",
    filed_on,
    transfer_count: 1,
    authority: Tally(lot.ownership, letters, :zoning, filed_on),
    job_id: "new",
  }
}

fn sample_filing() -> Filing { filing_on([sample_letter("ann"), cys_letter()]) }

// Rita keeps two lots, and has jobs for both. The first has a filing, Ann's and Cy's letters are
// in force, and Bo has withdrawn his.
fn sample_state() -> State {
  var db = State {}
  for name in ["ann", "rita", "sam"] { db.names.insert(name, name) }
  for id in ["lot", "spare"] { db.lots.insert(id, Private("rita", sample_lot())) }
  put_letter(edit db, "ann", sample_letter("ann"))
  put_letter(edit db, "bo", withdrawn(sample_letter("bo")))
  put_letter(edit db, "cy", cys_letter())
  db.filings.insert(("lot", "filed"), Private("rita", sample_filing()))

  // The filing's job is left, so that only the rule against changing a filing can refuse that.
  for key in [("lot", "new"), ("spare", "new")] {
    db.jobs.insert(key, job_of([(:plumbing, "1970-01-01"), (:zoning, "1970-01-01")]))
  }

  db.jobs.insert(("lot", "razing"), job_of([(:demolition, "1970-01-01")]))
  db
}

// Returns whether the rules let `user_id` make this edit to the sample.
fn is_allowed(
  user_id: Str,
  role: Role,
  before: State = sample_state(),
  make_edit: fn(edit State),
) -> Bool {
  var after = copy before, tx = saved_state.fake_tx(user_id, Moment.epoch(), role.rank())
  make_edit(edit after)
  saved_state.run_rules(before, after, edit tx)
  tx.broken_rule is none
}

test "only an admin can change someone else's name" {
  expect is_allowed("ann", :owner, db => db.names.put("ann", "Ann"))
  expect not is_allowed("bo", :agent, db => db.names.put("ann", "Ann"))
  expect is_allowed("bo", :agent, db => db.names.put("di", "Di"))
  expect not is_allowed("bo", :owner, db => db.names.put("di", "Di"))
  expect is_allowed("bo", :admin, db => db.names.put("ann", "Ann"))
}

test "only a lot's own agent can record or change it" {
  expect is_allowed("rita", :agent, db => db.lots.put("new", Private("rita", new_lot())))
  expect is_allowed("rita", :agent, db => db.lots.remove("spare"))
  expect not is_allowed("rita", :owner, db => db.lots.remove("spare"))
  expect not is_allowed("ann", :owner, db => db.lots.put("new", Private("ann", new_lot())))
  expect not is_allowed("sam", :admin, db => db.lots.put("new", Private("rita", new_lot())))
  expect not is_allowed("sam", :admin, db => db.lots.put("lot", Private("sam", sample_lot())))
  expect not is_allowed("sam", :admin, db => db.lots.remove("spare"))
}

test "a new lot has only first owners, and no transfers" {
  lot = each(Lot { ..sample_lot(), transfers: [] }, new_lot().after(sale("ann", "bo", "1/4")))
  expect not is_allowed("rita", :agent, db => db.lots.put("new", Private("rita", lot)))
}

fn may_save_lot(lot: Lot) -> Bool {
  is_allowed("rita", :agent, db => db.lots.put("lot", Private("rita", lot)))
}

test "shares only change by a transfer, which stays on record" {
  was = sample_lot()
  sold = was.after(sale("ann", "di", "1/4"))
  expect may_save_lot(sold)
  expect not may_save_lot(Lot { ..was, ownership: sold.ownership })
  expect not may_save_lot(Lot { ..sold, ownership: owned_by([("di", "1")]) })
  expect not may_save_lot(Lot { ..sold, transfers: [sale("ann", "di", "1/4")] })
  expect not may_save_lot(Lot { ..was, transfers: [] })
  expect not may_save_lot(Lot { ..was, transfers: [sale("ann", "cy", "1/6")] })
  expect not may_save_lot(Lot { ..was, transfers: sold.transfers })
  expect may_save_lot(Lot { ..was, ownership: was.ownership.with_name("bo", "Beau") })
}

test "nobody's parts or tenure can change without a transfer, even among the same owners" {
  ownership = each(
    sample_lot().after(sale("ann", "bo", "1/6")).ownership,
    new_lot().ownership.after_transfer("bo", person("cy"), share("1/6"), 0),
  )
  expect not may_save_lot(Lot { ..sample_lot(), ownership })
}

test "a transfer has already happened, and says when it was recorded" {
  (was, sold) = (sample_lot(), sale("ann", "di", "1/4"))
  expect may_save_lot(was.after(lot.Transfer { ..sold, dated: day("1969-12-31") }))
  expect not may_save_lot(was.after(lot.Transfer { ..sold, dated: day("1970-01-02") }))
  expect not may_save_lot(was.after(lot.Transfer { ..sold, recorded_at: Moment.epoch() - 1s }))
}

test "an undoing just reverses the latest transfer, once" {
  was = sample_lot().after(sale("ann", "bo", "1/12"))
  undoing = lot.Transfer { ..sale("bo", "ann", "1/12"), kind: :correction, is_undoing: true }
  expect may_add(was, undoing)
  expect not may_add(
    was,
    each(
      lot.Transfer { ..undoing, kind: :sale },
      lot.Transfer { ..undoing, seller: person("cy") },
      lot.Transfer { ..undoing, buyer: person("cy") },
      lot.Transfer { ..undoing, share: share("1/6") },
      lot.Transfer { ..undoing, dated: day("1969-12-31") },
      lot.Transfer { ..undoing, seller: person("cy"), buyer: person("bo"), share: share("1/6") },
    ),
  )

  undone = was.after(undoing)
  expect not may_add(new_lot(), undoing) and not may_add(undone, undoing)
  expect not may_add(undone, lot.Transfer { ..undoing, seller: person("ann"), buyer: person("bo") })
}

fn may_add(was: Lot, transfer: lot.Transfer) -> Bool {
  var before = sample_state()
  before.lots.put("spare", Private("rita", was))
  added = was.after(transfer)
  is_allowed("rita", :agent, before: before, db => db.lots.put("spare", Private("rita", added)))
}

test "a lot that has had a letter keeps its address, and isn't removed" {
  moved = Lot { ..sample_lot(), property: elm_row }
  expect is_allowed("rita", :agent, db => db.lots.put("spare", Private("rita", moved)))
  expect not may_save_lot(moved)
  expect not is_allowed("rita", :agent, db => db.lots.remove("lot"))
}

test "an agent who owns a share can't grant a letter and move its lot in one change" {
  var before = State {}
  own_lot = Lot { ..new_lot(), ownership: owned_by([("rita", "1")]) }
  before.names.insert("rita", "rita")
  before.lots.insert("lot", Private("rita", own_lot))
  is_moved = each(false, true)
  expect is_moved != is_allowed("rita", :agent, before: before, db => {
    put_letter(edit db, "rita", sample_letter("rita"))
    if is_moved {
      db.lots.put("lot", Private("rita", Lot { ..own_lot, property: elm_row }))
    }
  })
}

fn may_save_letter(user_id: Str, letter: Letter) -> Bool {
  is_allowed(user_id, :owner, db => put_letter(edit db, user_id, letter))
}

test "only its owner can grant or withdraw a letter" {
  letter = each(Letter { ..sample_letter("ann"), id: "new" }, withdrawn(sample_letter("ann")))
  expect may_save_letter("ann", letter)
  expect not may_save_letter("bo", letter)
  expect not is_allowed(each("bo", "rita"), :admin, db => put_letter(edit db, "ann", letter))
}

test "a letter is from a present owner, and can then only be withdrawn" {
  expect not may_save_letter("mal", sample_letter("mal"))
  expect not may_save_letter("ann", Letter { ..sample_letter("ann"), id: "new", tenure: 2 })
  expect not may_save_letter("ann", Letter { ..sample_letter("ann"), id: "new", agent_id: "sam" })
  expect not may_save_letter("ann", letter_from("ann", [:demolition], "1970-01-01"))
  expect not may_save_letter("bo", sample_letter("bo"))
  expect not is_allowed("ann", :owner, db => db.letters.remove(("lot", sample_letter("ann").id)))
}

test "a withdrawal is a present owner's, is truly dated and changes nothing else" {
  letter = withdrawn(sample_letter("ann"))
  expect not may_save_letter("ann", Letter { ..letter, withdrawn_at: Moment.epoch() - 1s })
  expect not may_save_letter("ann", Letter { ..letter, property: elm_row })

  var before = sample_state()
  sold = sample_lot().after(sale("ann", "di", "1/2"))
  before.lots.put("lot", Private("rita", each(copy sold, sold.after(sale("di", "ann", "1/2")))))
  expect not is_allowed("ann", :owner, before: before, db => put_letter(edit db, "ann", letter))
}

test "a new letter says truly who granted it, to whom, for what and when" {
  letter = Letter { ..sample_letter("ann"), id: "new" }
  expect may_save_letter("ann", letter)
  expect not may_save_letter(
    "ann",
    each(
      Letter { ..letter, granted_at: Moment.epoch() - 1s },
      Letter { ..letter, granted_at: Moment.epoch() + 1s },
      Letter { ..letter, owner_id: "bo" },
      Letter { ..letter, owner_name: "bo" },
      Letter { ..letter, agent_name: "sam" },
      Letter { ..letter, agent_id: "sam", agent_name: "sam" },
      Letter { ..letter, property: elm_row },
      withdrawn(letter),
    ),
  )

  expect not is_allowed(
    "ann",
    :owner,
    db => db.letters.put(("lot", "other"), Private("ann", letter)),
  )
}

test "only a lot's own agent can plan its filings" {
  job = job_of([(:zoning, "1970-01-01")])
  expect is_allowed("rita", :agent, db => db.jobs.put(("lot", "next"), job))
  expect not is_allowed(each("ann", "sam"), :admin, db => db.jobs.put(("lot", "next"), job))
}

fn anns_no() -> Decline {
  Decline {
    owner_id: "ann",
    tenure: 0,
    agent_id: "rita",
    kind: :zoning,
    reason: "",
    declined_at: Moment.epoch(),
  }
}

fn put_no(edit db: State, no: Decline, row_owner: Str = "ann") {
  db.declines.put(("lot", "new", "ann", "zoning"), Private(row_owner, no))
}

fn with_no(no: Decline) -> State {
  var db = sample_state()
  put_no(edit db, no)
  db
}

test "only its owner can give or take back a no" {
  (user_id, before) = (each("ann", "bo", "rita"), with_no(anns_no()))
  is_hers = user_id == "ann"
  expect is_hers == is_allowed(user_id, :admin, db => put_no(edit db, anns_no()))
  expect is_hers == is_allowed(user_id, :admin, before: before, db => {
    put_no(edit db, Decline { ..anns_no(), reason: "Too noisy" })
  })

  expect is_hers == is_allowed(user_id, :admin, before: before, db => {
    db.declines.remove(("lot", "new", "ann", "zoning"))
  })

  expect (user_id == "rita")
    == is_allowed(user_id, :admin, before: before, db => db.remove_job("lot", "new"))
}

test "a no is from a present owner, to their agent" {
  no = each(
    Decline { ..anns_no(), owner_id: "bo" },
    Decline { ..anns_no(), tenure: 2 },
    Decline { ..anns_no(), agent_id: "sam" },
    Decline { ..anns_no(), kind: :plumbing },
    Decline { ..anns_no(), declined_at: Moment.epoch() - 1s },
  )
  expect not is_allowed("ann", :owner, db => put_no(edit db, no))
  expect not is_allowed("ann", :owner, db => put_no(edit db, anns_no(), row_owner: "bo"))
}

fn may_ask(before: State, owner_id: Str, kind: FilingKind) -> Bool {
  is_allowed("rita", :agent, before: before, db => {
    _ = db.jobs.update(("lot", "new"), job => {
      job.note_request(owner_id, [work(kind, "1970-01-01")], day("1970-01-01"))
    })
  })
}

test "nobody is asked about a filing that they've declined" {
  before = with_no(anns_no())
  expect not may_ask(before, "ann", :zoning)
  expect may_ask(before, "ann", :plumbing) and may_ask(before, "bo", :zoning)
  expect may_ask(with_no(Decline { ..anns_no(), tenure: 1 }), "ann", :zoning)
}

fn may_file(filing: Filing, by: Str = "rita", id: Str = "new") -> Bool {
  is_allowed(by, :agent, db => db.filings.put(("lot", id), Private(by, filing)))
}

test "a filing is recorded by its agent, with more than half behind her" {
  (filing, anns_letter) = (sample_filing(), sample_letter("ann"))
  expect may_file(filing)
  expect not may_file(Filing { ..filing, agent_name: each("rita", "sam") }, by: "sam")
  expect not may_file(Filing { ..filing, filed_on: day("1969-12-31") })
  expect not may_file(Filing { ..filing, work: work(:demolition, "1970-01-01"), job_id: "razing" })
  expect not may_file(Filing { ..filing, work: work(:plumbing, "1970-01-01") })
  half = filing_on([anns_letter])
  expect not may_file(half)
  expect not may_file(Filing { ..half, authority: Tally { ..half.authority, whole: 5 } })
  expect not may_file(filing_on([anns_letter], lot: sample_lot().after(sale("bo", "ann", "1/6"))))
}

test "a filing cites only letters that its lot has" {
  expect not may_file(filing_on([
    sample_letter("ann"),
    each(
      sample_letter("bo"),
      Letter { ..cys_letter(), id: "never granted" },
      Letter { ..cys_letter(), terms: letter.Terms { kinds: [:zoning], until: day("1999-01-01") } },
    ),
  ]))
}

test "a filing can't cite the letters of another lot with the same owners" {
  expect not is_allowed("rita", :agent, db => {
    db.filings.put(("spare", "new"), Private("rita", sample_filing()))
  })
}

test "a filing describes its lot, agent and job as they stand" {
  filing = sample_filing()
  expect not may_file(Filing { ..filing, property: elm_row })
  expect not may_file(Filing { ..filing, transfer_count: each(0, 2) })
  expect not may_file(Filing { ..filing, agent_name: "sam" })
  expect not may_file(Filing { ..filing, job_id: each(some("razing"), some("unplanned"), none) })
  expect not may_file(Filing { ..filing, work: work(:zoning, "1970-01-02") })
}

test "a recorded filing is never changed or removed" {
  expect not may_file(Filing { ..sample_filing(), reference: "2" }, id: "filed")
  expect not is_allowed("rita", :admin, db => db.filings.remove(("lot", "filed")))
}

// Returns whether a start would accept the sample, had another build made this edit to it.
fn may_start(make_edit: fn(edit State)) -> Bool {
  var db = sample_state()
  make_edit(edit db)
  allowed_changes.finds_only_past_tenures(db)
}

test "a start refuses rows in which a letter could pass or come back" {
  expect may_start(_ => {})
  expect not may_start(db => db.lots.put("spare", Private("rita", Lot {
    ..sample_lot(),
    transfers: [],
  })))

  expect not may_start(db => put_letter(edit db, "di", Letter { ..sample_letter("di"), tenure: 2 }))
  expect not may_start(db => put_letter(edit db, "bo", sample_letter("ann")))
  expect not may_start(db => db.lots.remove("lot"))
}
