// Granting, withdrawing and reading letters.
import calls { Seen }
import fields
import time { Date }
import server/backend { Now, Tx, User }
import server/private_rows { Private }
import ../share/kinds { FilingKind, LetterStatus }
import ./access { OwnedLot }
import ./account
import ./letter { Letter, Terms }
import ./lot { Property, TenureEnds }
import ./notices
import ./office_time { OfficeClock, OfficeTime }
import ./ownership { Holding, Name }
import ./state { State }

pub data ShownLetter {
  key id: Text,
  owner_name: Text,
  agent_name: Text,
  property: Property,
  terms: Terms,
  granted_at: OfficeTime,
  withdrawn_at: OfficeTime?,
  status: LetterStatus,
}

pub ShownLetter is fields.Fields

pub fn ShownLetter.new(letter: Letter, status: LetterStatus, clock: OfficeClock) -> ShownLetter {
  Letter { id, owner_name, agent_name, property, terms, .. } = letter
  granted_at = clock.time_of(letter.granted_at)
  withdrawn_at = letter.withdrawn_at.map(moment => clock.time_of(moment))
  ShownLetter { id, owner_name, agent_name, property, terms, granted_at, withdrawn_at, status }
}

// The letter as it reads today. `ends` has to include its owner's tenures.
pub fn shown(letter: Letter, ends: TenureEnds, clock: OfficeClock) -> ShownLetter {
  sold_on = ends.get((letter.owner_id, letter.tenure)).map(moment => clock.day_of(moment))
  ShownLetter(letter, letter.status(sold_on, clock.today), clock)
}

export query one(user: User, db: State, now: Now, lot_id: Text, id: Text) -> ShownLetter {
  letter = access.letter(db, user, lot_id, id)
  shown(letter, access.tenure_ends(db, user, lot_id), OfficeClock(db, now))
}

// What a new letter says besides its terms. The agent can change each of these.
pub data Wording { owner_name: Name, agent_name: Name, property: Property }

pub fn Wording.new(db: State, owned: OwnedLot) -> Wording {
  Wording {
    owner_name: owned.holding.owner.name,
    agent_name: account.name_of(db, owned.agent_id),
    property: owned.lot.property,
  }
}

export mutation grant(
  user: User,
  edit db: State,
  edit tx: Tx,
  lot_id: Text,
  seen: Seen<Wording>,
  terms: Terms,
) -> Text {
  owned = access.owned_lot(db, user, lot_id)
  wording = Wording(db, owned)
  seen.check_unchanged(wording)
  clock = OfficeClock(db, tx.now)
  check_terms(terms, clock.today)
  check_adds_something(terms, owned.holding, access.own_letters(db, user, lot_id))

  letter = Letter {
    id: tx.new_id(),
    owner_id: user.id,
    owner_name: wording.owner_name,
    tenure: owned.holding.tenure,
    agent_id: owned.agent_id,
    agent_name: wording.agent_name,
    property: wording.property,
    terms: Terms { ..terms, kinds: FilingKind.all.filter(kind => terms.kinds.has(kind)) },
    granted_at: tx.now,
  }

  db.letters.insert((lot_id, letter.id), Private(user.id, letter))
  tell_agent(edit tx, clock, letter, "granted")
  letter.id
}

fn check_terms(terms: Terms, today: Date) {
  if terms.kinds.is_empty() {
    fail calls.invalid("Choose at least one kind of filing.", field: "kinds")
  }

  if terms.until < today {
    fail calls.invalid("That date has already passed.", field: "until")
  }
}

// An owner might otherwise think that a shorter letter had replaced their longer one.
fn check_adds_something(terms: Terms, holding: Holding, letters: [Letter]) {
  if terms.kinds.all(kind => letters.any(letter => letter.covers(holding, kind, terms.until))) {
    fail calls.invalid(
      "Your letters already cover all of that. To authorize less, withdraw one first."
    )
  }
}

// This takes no `Seen`, since nothing that has happened meanwhile should keep a letter in force.
export mutation withdraw(user: User, edit db: State, edit tx: Tx, lot_id: Text, id: Text) {
  letter = access.own_letter(db, user, lot_id, id)
  if letter.withdrawn_at is not none { return }
  clock = OfficeClock(db, tx.now)
  if access.find_owned_lot(db, user, lot_id)?.holding.tenure != letter.tenure {
    status = shown(letter, access.tenure_ends(db, user, lot_id), clock).status
    fail calls.invalid(
      if status is :expired {
        "That letter had expired before all of your share was transferred."
      } else {
        "That letter ended when all of your share was transferred."
      }
    )
  }

  db.letters.put((lot_id, id), Private(user.id, Letter { ..letter, withdrawn_at: tx.now }))
  tell_agent(edit tx, clock, letter, "withdrawn")
}

fn tell_agent(edit tx: Tx, clock: OfficeClock, letter: Letter, done: Str) {
  if not access.agent_may_read(tx, letter.agent_id) { return }

  text = """
    {letter.owner_name} has {done} a letter of authority for {letter.property.address}.

    Kinds of filing: {kinds.labels(letter.terms.kinds)}
    Last day: {letter.terms.until}
    When: {clock.for_mail(tx.now)}
    """
  notices.send(edit tx, letter.agent_id, "A letter has been {done}", text)
}
