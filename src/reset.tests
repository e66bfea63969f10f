import calls { Seen }
import tasks
import test_tabs { BrowserTab, open_tab }
import server/scenarios { anonymous, checkpoint, wait }
import ./account { join_by_form, joined, mailed_code, sign_in_by_form, signed_in }
import ./corrections
import ./helpers {
  MillLane, another_lot, mail_to, mill_lane, new_lot, says, sell, shown_lot, table_rows,
}
import ./main { play }
import ./people
import ./people { id_of }

test "a mailed link replaces a forgotten password, and works once" with scenarios, test_tabs {
  play(() => {
    (old_session, tab, since) = (joined("ann"), open_tab("/"), checkpoint())
    tab.click("Forgot your password?")
    tab.type("Email", "ann@example.com")
    tab.click("Send a link")
    code = mailed_code("ann", since)

    tab.visit("/reset#{code}")
    tab.type("Password", "another-password")
    tab.click("Set password")
    tab.click("Sign in with it")
    sign_in_by_form(tab, "ann", "another-password")
    tab.visit("/account")
    expect tab.is_visible("Change password")
    expect old_session.send(Server.account.me()) fails e and e.kind is :signed_out
    expect anonymous().send(Server.reset.set_password(code, "a-third-password")) fails _
  })
}

test "asking twice in a minute mails one link, which only lasts an hour" with scenarios {
  play(() => {
    (_, since) = (mill_lane(), checkpoint())
    for _ in 0..2 {
      anonymous().send(Server.reset.send_link("ann@example.com"))
      wait(1m)
    }

    expect mail_to("ann", since) is [text] and text.contains("open that link within an hour.")
    wait(1h)
    choosing = Server.reset.set_password(mailed_code("ann", since), "another-password")
    expect anonymous().send(choosing) fails e and e.code == "bad-link"
    expect signed_in("ann").send(Server.account.me()).name == "ann"
  })
}

// ## An invitation that has expired

// Ann, Di and Ed own a third each, until Di sells hers to Ann. Di and Ed have never signed in.
// Returns the code in Di's invitation.
fn sell_oak_row() -> Text {
  oak = another_lot(mill_lane(), "3 Oak Row", [("ann", "1/3"), ("di", "1/3"), ("ed", "1/3")])
  wait(1m)
  since = checkpoint()
  sell(oak, "di", "ann", "1/3")
  mailed_code("di", since)
}

fn choose_password(tab: BrowserTab, code: Str) {
  tab.visit("/reset#{code}")
  tab.type("Password", "a-password")
  tab.click("Set password")
}

// Returns their page for 3 Oak Row.
fn get_in_by_form(name: Str) -> BrowserTab {
  (tab, since) = (open_tab("/", browser: name), checkpoint())
  tab.click("Forgot your password?")
  tab.type("Email", "{name}@example.com")
  tab.click("Send a link")
  expect mail_to(name, since).size == 1

  choose_password(tab, mailed_code(name, since))
  tab.click("Sign in with it")
  sign_in_by_form(tab, name, "a-password")
  tab.click("3 Oak Row")
  tab
}

test "a seller and an owner who missed their invitations get in by the form"
    with scenarios, test_tabs {
  play(() => {
    code = sell_oak_row()
    wait(192h)
    expect anonymous().send(Server.reset.set_password(code, "a-password")) fails e
      and e.message.contains("has expired")

    dis = get_in_by_form("di")
    expect table_rows(dis) == ["Sale | di | ann | 1/3 | Mar 1, 2027 | Mar 1, 2027"]
    expect not dis.is_visible("Who owns it")

    eds = get_in_by_form("ed")
    expect eds.is_visible("Who owns it")
    eds.click("Grant a letter")
    eds.click("Zoning")
    eds.click("Grant letter")
    expect says(eds, "Your letter is in force.")
  })
}

test "the form answers everyone alike, and renews only an owner's invitation, once" with scenarios {
  play(() => {
    (_, admin) = (sell_oak_row(), signed_in("admin"))
    admin.send(Server.people.set_disabled(id_of(admin, "di"), true))
    admin.send(Server.people.invite("flo", "flo@example.com", :agent))
    wait(192h)
    since = checkpoint()
    replies = ["di", "flo", "nobody", "ed", "ed"].map(name => {
      wait(30s)
      reply = anonymous().post_call(Server.reset.send_link("{name}@example.com"))
      (reply.status(), reply.body)
    })

    expect replies[0].0 == 200 and replies.all(reply => reply == replies[0])
    expect ["di", "flo", "nobody", "ed"].map(name => mail_to(name, since).size) == [0, 0, 0, 1]
  })
}

test "someone whose only lot has been removed gets no link, until they have another share"
    with scenarios {
  play(() => {
    mill = mill_lane()
    oak = another_lot(mill, "3 Oak Row", [("di", "1")])
    mill.rita.send(Server.corrections.remove_lot(oak.id, Seen.of(shown_lot(oak).property)))
    expect mail_from_form_after(192h, "di").is_empty()
    sell(mill, "ann", "di", "1/4")
    expect mail_from_form_after(192h, "di") is [text] and text.contains("/reset#")
  })
}

fn mail_from_form_after(delay: Duration, name: Str) -> List<Text> {
  wait(delay)
  since = checkpoint()
  anonymous().send(Server.reset.send_link("{name}@example.com"))
  mail_to(name, since)
}

test "each message about an expired invitation sends an owner to the form"
    with scenarios, test_tabs {
  play(() => {
    since = checkpoint()
    code = sell_oak_row()
    advice = "If you own a share, or once did, \"Forgot your password?\" will mail you a new link."
    expect mail_to("ed", since) is [invitation]
      and invitation.contains(advice)
      and invitation.contains("https://app.example/forgot-password\n")

    wait(192h)
    tab = open_tab("/")
    join_by_form(tab, "di")
    expect says(tab, advice)
    tab.click("Forgot your password?")
    expect tab.address() == "/forgot-password"

    choose_password(tab, code)
    expect says(tab, "This link has been used or has expired.") and says(tab, advice)
    tab.click("Get a new link")
    tab.type("Email", "di@example.com")
    tab.click("Send a link")
    expect says(
      tab,
      "If you own a share, or once did, that works even if your invitation has expired.",
    )
  })
}

test "an owner who asks from several places at once gets one link, however it's typed"
    with scenarios {
  play(() => {
    _ = sell_oak_row()
    wait(each(1h, 168h - 1m, 192h))
    since = checkpoint()
    _ = tasks.map_index(4, _ => anonymous().post_call(Server.reset.send_link(" DI@Example.com ")))
    expect mail_to("di", since).size == 1
    wait(24h)
    anonymous().send(Server.reset.set_password(mailed_code("di", since), "a-password"))
  })
}

test "a caller who has asked too often is refused alike for any address" with scenarios {
  play(() => {
    _ = sell_oak_row()
    wait(192h)
    for _ in 0..60 { anonymous().send(Server.reset.send_link("di@example.com")) }

    since = checkpoint()
    for name in ["ed", "ann", "nobody"] {
      expect anonymous().send(Server.reset.send_link("{name}@example.com")) fails e
        and e.message.contains("too many attempts")
    }

    expect mail_to("ed", since).is_empty()
  })
}
