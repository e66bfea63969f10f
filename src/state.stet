// What the server saves, and the rules that it follows. Rows are held in memory, and each change is
// synced to a log on disk before the reply is sent.
import server/members
import server/private_rows { Private }
import server/saved_state
import server/store
import ./allowed_changes { has_only_past_tenures }
import ./decline { Decline, DeclineKey }
import ./filing { Filing }
import ./job { Job }
import ./letter { Letter }
import ./lot { Lot }
import ./ownership { Name }
import ./roles { Role }

// A lot's row belongs to the agent who keeps it. `ever_owners` has the former owners too.
pub data LotIndexes {
  agent: store.Index<Text>,
  owners: store.Index<Text>,
  ever_owners: store.Index<Text>,
}

pub LotIndexes is store.Indexes<Text, Private<Lot>> {
  fn add_keys(edit self, _id: Text, stored: Private<Lot>) {
    @agent.add(stored.owner)
    lot = stored.read_for_index(@owners)
    present = lot.ownership.holdings.keys()
    for owner_id in present { @owners.add(owner_id) }
    for owner_id in Set.of(present + lot.transfers.map(it => it.seller.id)) {
      @ever_owners.add(owner_id)
    }
  }
}

// When someone's latest invitation ends, and when a link for it was last queued. The library knows
// both, but doesn't say, so invitations.stet keeps these.
pub data InvitationTimes { ends_at: Moment, mailed_at: Moment }

pub type State {
  // By user id. Others are shown these, and not email addresses.
  pub names: store.Table<Text, Name> = store.Table(),
  pub invitations: store.Table<Text, InvitationTimes> = store.Table(),  // by user id
  pub lots: store.Table<Text, Private<Lot>, store.InMemory, LotIndexes> = store.Table(),

  // By the lot's id and its own. A letter's row belongs to the owner who granted it.
  pub letters: store.Table<(Text, Text), Private<Letter>> = store.Table(),

  pub jobs: store.Table<(Text, Text), Job> = store.Table(),  // by the lot's id and its own

  // A no's row belongs to the owner who gave it.
  pub declines: store.Table<DeclineKey, Private<Decline>> = store.Table(),

  // By the lot's id and its own. A filing's row belongs to the agent who recorded it.
  pub filings: store.Table<(Text, Text), Private<Filing>> = store.Table(),

  pub time_zone: Text = "UTC",
}

pub State is store.Tables { jobs as "plans" }

// A lot that has been removed doesn't count.
pub fn State.has_ever_owned_a_share(self, user_id: Str) -> Bool {
  @lots.count_by(it => it.ever_owners, user_id) > 0
}

// Its noes go with it.
pub fn State.remove_job(edit self, lot_id: Str, id: Str) {
  _ = @declines.remove_range(:under((lot_id, id)))
  @jobs.remove((lot_id, id))
}

pub const database = saved_state.Database<State>.new()

// Users sign in with an email address that they've shown is theirs. Their session is in a cookie.
pub const store_options: saved_state.Options = saved_state.Options {
  members: members.Options {
    token_transport: :cookie,
    names: :confirmed_emails,
    // Any admin can demote or disable another, so that one who leaves can be removed.
    top_role: Role.admin.rank(),
  },
}

pub State is saved_state.Stored {
  keeps_members = true
  keeps_jobs = true
  staff_role = Role.admin.rank()  // The lowest rank for an export that takes `Staff`.

  // This runs after every change, whichever mutation, job or sign-up made it. If a rule is broken,
  // nothing is saved. Those with a `proved require` are proved too, and state.tests breaks each
  // rule.
  fn rules(before: State, after: State, edit tx: saved_state.Tx) {
    // A new table won't compile until it's listed here. Give it a rule, or write `name: _`.
    State { names, invitations: _, lots, letters, jobs, declines: _, filings, time_zone: _ } = after

    is_agent = tx.role >= Role.agent.rank()

    // An agent names each new account that she invites.
    only_own_name = names.all_changes(before.names, (member_id, old_name, _) => {
      member_id == tx.user_id or (is_agent and old_name is none) or tx.role >= Role.admin.rank()
    })

    kept_only_own_name =
      tx.keeps_rule("only an admin can change someone else's name", only_own_name)
    proved require kept_only_own_name

    only_own_lots = lots.all_old_rows(before.lots, row => is_agent and row.owner == tx.user_id)
      and lots.all_new_values(before.lots, row => row.owner, id => is_agent and id == tx.user_id)
    kept_only_own_lots =
      tx.keeps_rule("only a lot's own agent can record or change it", only_own_lots)
    proved require kept_only_own_lots

    no_past = allowed_changes.new_lots_have_no_past(before, after)
    kept_no_past = tx.keeps_rule("a new lot has only first owners, and no transfers", no_past)
    proved require kept_no_past

    by_transfer = allowed_changes.shares_move_by_transfer(before, after)
    tx.guard_rule("shares only change by a transfer, which stays on record", by_transfer)

    truly_dated = allowed_changes.new_transfers_are_truly_dated(before, after, tx.now)
    kept_truly_dated =
      tx.keeps_rule("a transfer has already happened, and says when it was recorded", truly_dated)
    proved require kept_truly_dated

    reversing = allowed_changes.undoings_reverse_the_latest(before, after)
    kept_reversing = tx.keeps_rule("an undoing just reverses the latest transfer, once", reversing)
    proved require kept_reversing

    lots_stay = allowed_changes.lots_with_letters_stay(before, after)
    kept_lots_stay =
      tx.keeps_rule("a lot that has had a letter keeps its address, and isn't removed", lots_stay)
    proved require kept_lots_stay

    only_own_letters = letters.all_old_rows(before.letters, row => row.owner == tx.user_id)
      and letters.all_new_values(before.letters, row => row.owner, id => id == tx.user_id)
    kept_only_own_letters =
      tx.keeps_rule("only its owner can grant or withdraw a letter", only_own_letters)
    proved require kept_only_own_letters

    while_owning = allowed_changes.letters_change_in_their_tenure(before, after, tx.user_id)
    kept_while_owning = tx.keeps_rule("a letter that a sale has ended can't change", while_owning)
    proved require kept_while_owning

    as_signed = allowed_changes.letters_stay_as_signed(before, after, tx.now)
    kept_as_signed =
      tx.keeps_rule("a letter is from a present owner, and can then only be withdrawn", as_signed)
    proved require kept_as_signed

    only_own_jobs =
      jobs.all_changes(before.jobs, (key, _, _) => before.lots.get(key.0)?.owner == tx.user_id)
    kept_only_own_jobs = tx.keeps_rule("only a lot's own agent can plan its filings", only_own_jobs)
    proved require kept_only_own_jobs

    not_declined = allowed_changes.requests_leave_out_noes(before, after)
    tx.guard_rule("nobody is asked about a filing that they've declined", not_declined)

    only_own_noes = allowed_changes.only_owners_change_noes(before, after, tx.user_id)
    kept_only_own_noes = tx.keeps_rule("only its owner can give or take back a no", only_own_noes)
    proved require kept_only_own_noes

    as_given = allowed_changes.new_noes_are_true(before, after, tx.now)
    kept_as_given = tx.keeps_rule("a no is from a present owner, to their agent", as_given)
    proved require kept_as_given

    authorized = allowed_changes.new_filings_are_authorized(before, after, tx.user_id)
    kept_authorized =
      tx.keeps_rule("a filing is recorded by its agent, with more than half behind her", authorized)
    proved require kept_authorized

    real_letters = allowed_changes.new_filings_cite_real_letters(before, after)
    kept_real_letters = tx.keeps_rule("a filing cites only letters that its lot has", real_letters)
    proved require kept_real_letters

    as_registered = allowed_changes.new_filings_match_the_register(before, after)
    kept_as_registered =
      tx.keeps_rule("a filing describes its lot, agent and job as they stand", as_registered)
    proved require kept_as_registered

    dated_today = allowed_changes.new_filings_are_dated_today(before, after, tx.now)
    kept_dated_today = tx.keeps_rule("a filing is dated the day that it's recorded", dated_today)
    proved require kept_dated_today

    filings_are_fixed = filings.all_old_rows(before.filings, _ => false)
    kept_filings_are_fixed =
      tx.keeps_rule("a recorded filing is never changed or removed", filings_are_fixed)
    proved require kept_filings_are_fixed

    // These never run. They come last, since their facts only get in the way of the proofs above.
    if not tx.skips_proof {
      proved require allowed_changes.shares_move_as_recorded(before, after)
      proved require if has_only_past_tenures(before) { has_only_past_tenures(after) }

      proof allowed_changes.follows_from_the_rules(before, after)
      proved require if has_only_past_tenures(before) {
        allowed_changes.letters_never_pass_or_revive(before, after)
      }
    }
  }

  // A start runs this with an empty `before`, to test the rows that another build may have saved.
  // From there, it's proved of each change.
  fn invariants(before: State, after: State, edit checks: saved_state.Checks) {
    are_past = before.lots.size() > 0 or allowed_changes.finds_only_past_tenures(after)
    checks.guard_rule("no owner or letter has a tenure that's still to come", are_past)
    if are_past and checks.have_passed() {
      proved require if has_only_past_tenures(before) { has_only_past_tenures(after) }
    }
  }
}
