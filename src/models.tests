import server/scenarios { anonymous }
import ./account { joined }
import ./main { play }

with scenarios

test "a new book has no models, and a visitor can't even learn that" {
  play(() => {
    expect joined("ann").send(Server.models.list()).is_empty()
    expect anonymous().send(Server.models.list()) fails e and e.kind is :signed_out
  })
}
