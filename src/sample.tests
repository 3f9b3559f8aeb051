import server/scenarios
import ./berths
import ./main { play }
import ./returns
import ./testing/accounts { invited, signed_in }
import ./testing/marina { Marina }

with scenarios

test "the manager loads the sample season, which has an early return to answer" {
  play(() => {
    manager = signed_in("manager")
    expect invited("dee", :dockhand).0.send(Server.sample.load()) fails e and e.kind is :forbidden
    manager.send(Server.sample.load())
    expect manager.send(Server.berths.list()).size == 8
    expect manager.send(Server.returns.waiting()).map(it => it.holder) == ["Alice Marsh"]
  })
}

test "the sample season can't go into a book that has been written in" {
  play(() => {
    expect Marina().manager.send(Server.sample.load()) fails e and e.message.contains("empty book")
  })
}
