// Proves that a letter makes no difference to what an outsider can read. Nothing calls this code.
import server/backend { Now, User }
import server/private_rows { Private }
import ./letter { Letter }
import ./letters
import ./state { State }

type Outcome<T, E> = replied(T) | refused(E)

fn outcome<T, E>(query: fn() -> T fails E) -> Outcome<T, E> {
  :replied(query() catch refusal { return :refused(refusal) })
}

// Whichever letter they ask for, someone who is neither this letter's owner nor its agent gets the
// same reply or refusal as if it didn't exist.
pub fn hidden_letter_changes_no_reading(
  edit db: State,
  user: User,
  now: Now,
  asked_for: (Text, Text),
  key: (Text, Text),
  hidden: Letter,
) -> ProofOnly<Bool> fails nothing {
  claim result

  if user.id == hidden.owner_id or user.id == hidden.agent_id { return proof_only(true) }

  db.letters.remove(key)
  without = outcome(() => letters.one(user, db, now, asked_for.0, asked_for.1))
  db.letters.put(key, Private(hidden.owner_id, hidden))
  with_it = outcome(() => letters.one(user, db, now, asked_for.0, asked_for.1))
  proof_only(identical(without, with_it))
}
