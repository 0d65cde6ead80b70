import server/scenarios { anonymous }
import ./account { joined, signed_in }
import ./main { play }

test "only analysts and admins can list the contests" with scenarios {
  play(() => {
    expect signed_in("admin").send(Server.contests.list()).is_empty()
    expect joined("bo").send(Server.contests.list()) fails e and e.kind is :forbidden
    expect anonymous().send(Server.contests.list()) fails e and e.kind is :signed_out
  })
}
