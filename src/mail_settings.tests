import server/scenarios { anonymous, kill, start }
import ./helpers { another_lot, grant, mill_lane, sell, shares, shown_lot, undo }
import ./letters
import ./main { play }
import ./reset

with scenarios

test "with no sender or address for links, what needs mail is refused, but a withdrawal isn't" {
  play(() => {
    mill = mill_lane()
    id = grant(mill, mill.ann, [:zoning], "2027-06-30")
    sell(mill, "ann", "bo", "1/4")
    kill()
    start(["MAIL_FROM=", "SITE_URL="])

    refusal = "This site can't send email yet."
    expect another_lot(mill, "3 Oak Row", [("di", "1")]) fails e and e.message == refusal
    expect sell(mill, "cy", "bo", "1/12") fails e and e.message == refusal
    expect undo(mill) fails e and e.message == refusal
    expect anonymous().send(Server.reset.send_link("ann@example.com")) fails e
      and e.message == refusal
    expect shares(mill) == "bo 7/12, ann 1/4, cy 1/6"

    mill.ann.send(Server.letters.withdraw(mill.id, id))
    expect shown_lot(mill).letters[0].status is :withdrawn
  })
}
