// Plays drawn histories of an account that's never been signed in to, and asks who can get in by
// "Forgot your password?".
import server/scenarios { TestClient, anonymous, checkpoint, kill, start, wait }
import ./account { mailed_code, signed_in }
import ./helpers { MillLane, mail_to, mill_lane, new_lot, sell }
import ./lots
import ./main { play }
import ./people
import ./people { id_of }
import ./reset
import ./roles { Role }

with scenarios

type Step =
  | invite(Role)
  | record_lot
  | buy
  | sell_all
  | set_role(Role)
  | set_disabled(Bool)
  | ask_for_link
  | wait_minutes
  | wait_days
  | restart

type Steps = List<Step> where it.size <= 10

// All of this is about Di, whose `role` is none until she has an account. Times are in ms.
data Model {
  role: Role? = none,
  is_disabled: Bool = false,
  has_owned: Bool = false,
  holds_mill_lane: Bool = false,
  invited_at: Int = 0,
  last_link_at: Int = 0,
}

fn Model.may_get_in(self) -> Bool { @has_owned and @role == Role.owner and not @is_disabled }

// Takes the step on the server too.
fn Model.follow(edit self, mill: MillLane, admin: TestClient, step: Step) {
  since = checkpoint()
  match step {
    :invite(role) if not @is_disabled => {
      admin.send(Server.people.invite("di", "di@example.com", role))
      @role = role
    }
    :record_lot if not @is_disabled => {
      _ = mill.rita.send(Server.lots.add(new_lot("{since.at} Oak Row", [("di", "1")])))
      (@role, @has_owned) = (@role else :owner, true)
    }
    :buy if not @is_disabled and not @holds_mill_lane => {
      sell(mill, "ann", "di", "1/4")
      (@role, @has_owned, @holds_mill_lane) = (@role else :owner, true, true)
    }
    :sell_all if @holds_mill_lane => {
      sell(mill, "di", "ann", "1/4")
      @holds_mill_lane = false
    }
    :set_role(role) if @role is not none => {
      admin.send(Server.people.set_role(id_of(admin, "di"), role))
      @role = role
    }
    :set_disabled(is_disabled) if @role is not none => {
      reply = admin.post_call(Server.people.set_disabled(id_of(admin, "di"), is_disabled))
      if not reply.contains("They own a share") { @is_disabled = is_disabled }
    }
    :ask_for_link => return @ask_for_link()
    :wait_minutes => wait(247s)  // No sum of the steps' times is just ten minutes.
    :wait_days => wait(96h)
    :restart => {
      kill()
      start([])
    }
    else => {}
  }

  if mail_to("di", since).any(it => it.contains("/reset#")) {
    (@invited_at, @last_link_at) = (since.at, since.at)
  }
}

fn Model.ask_for_link(edit self) {
  since = checkpoint()
  reply = anonymous().post_call(Server.reset.send_link("di@example.com"))
  expect (reply.status(), reply.body) == (200, "null")

  sent = mail_to("di", since).size
  has_expired = since.at - @invited_at > 168h.ms()
  if @is_disabled or since.at - @last_link_at < 10m.ms() {
    expect sent == 0
  } else if @may_get_in() {
    expect sent == 1
    @invited_at = since.at
  } else {
    // Anyone else may be sent their invitation again, but only while it lasts.
    expect sent <= if has_expired { 0 } else { 1 }
  }

  if sent > 0 { @last_link_at = since.at }
}

fn compare_with_model(steps: [Step]) {
  play(() => {
    (mill, admin, since) = (mill_lane(), signed_in("admin"), checkpoint())
    var model = Model {}
    for step in steps + [Step.wait_days, :wait_days, :ask_for_link] {
      model.follow(mill, admin, step)
    }

    if model.role is none { return }
    choosing = Server.reset.set_password(mailed_code("di", since), "a-password")
    if model.may_get_in() {
      anonymous().send(choosing)
      me = signed_in("di").send(Server.account.me())
      expect me.has_properties and not me.is_agent
    } else {
      expect anonymous().send(choosing) fails e and e.code == "bad-link"
    }
  })
}

test "in any history, an owner can get in by their mail alone, and nobody else gains a way in" (
  steps: Steps,
) {
  set_time_limit(5m)
  compare_with_model(steps)
}

test "whoever asks, and whenever, the form mails at most one link in ten minutes" (steps: Steps) {
  set_time_limit(5m)
  compare_with_model(steps.flat_map(step => [step, Step.ask_for_link]))
}

test "the ten minutes outlast a restart, and someone's becoming an owner" {
  first: Step = each(:buy, :invite(:owner), :invite(:agent))
  compare_with_model([
    first, :ask_for_link, :wait_days, :ask_for_link, :restart, :record_lot, :set_role(:owner),
    :ask_for_link, :wait_minutes, :ask_for_link, :wait_minutes, :ask_for_link,
  ])
}

test "someone who was mailed nothing gets a link as soon as they may have one" {
  (barring, allowing): (List<Step>, Step) = each(
    ([:invite(:owner)], :record_lot),
    ([:buy, :set_role(:agent)], :set_role(:owner)),
    ([:buy, :sell_all, :set_disabled(true)], :set_disabled(false)),
  )
  compare_with_model(barring + [:wait_days, :wait_days, :ask_for_link, allowing, :ask_for_link])
}

test "a request that mailed nothing doesn't put off an owner's link" {
  steps: List<Step> = each(
    [:invite(:agent), :record_lot, :wait_days, :set_role(:admin), :ask_for_link, :set_role(:owner)],
    [:invite(:owner), :wait_minutes, :ask_for_link, :wait_minutes, :record_lot, :ask_for_link],
    [:invite(:owner), :wait_days, :ask_for_link, :wait_days, :ask_for_link, :record_lot],
    [:invite(:owner), :set_disabled(true), :set_disabled(false), :ask_for_link, :record_lot],
    [
      :invite(:owner), :wait_days, :set_disabled(true), :set_disabled(false), :ask_for_link,
      :record_lot,
    ],
  )
  compare_with_model(steps + [:ask_for_link])
}
