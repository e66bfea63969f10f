import server/scenarios { PeerResponse, checkpoint, set_peer, wait }
import ./helpers { ask_all, mail_to, mill_lane, plan, requests_to, sell }
import ./main { play }

with scenarios

test "a request is given up once it's refused or after three days, and a transfer's mail never is" {
  (trouble, length, requests): (PeerResponse, Duration, Int) =
    each((:status(550), 1h, 0), (:down, 96h, 0), (:down, 48h, 1))
  play(() => {
    (mill, since) = (mill_lane(), checkpoint())
    set_peer("smtp", trouble)
    _ = ask_all(mill, plan(mill, :zoning, "2027-04-15"))
    sell(mill, "ann", "bo", "1/4")
    wait(length)
    set_peer("smtp", :ok)
    wait(48h)
    for (name, transfers) in [("ann", 1), ("bo", 1), ("cy", 0)] {
      mails = mail_to(name, since)
      expect mails.count(it => it.starts_with("rita has recorded a transfer")) == transfers
      expect requests_to(name, since).size == requests and mails.size == transfers + requests
    }
  })
}
