// The marina that most scenes begin with. A scene starts on Monday 1 March 2027, and a day is given
// as its number in that month.
import server/scenarios { TestClient, wait }
import ./absences { Trip }
import ./account { signed_in }
import ./berths { berth_for }
import ./harbor_time { Dates }
import ./page { march }
import ./people { invited }
import ../share/nights

// Ann holds berth A1 and Bo holds B1. Dee is a dockhand.
pub data Marina {
  manager: TestClient,
  dee: TestClient,
  ann: TestClient,
  bo: TestClient,
  a1: Text,
  b1: Text,
}

pub fn Marina.new() -> Marina {
  (manager, (ann, ann_id), (bo, bo_id)) = (signed_in("manager"), invited("ann"), invited("bo"))
  a1 = manager.send(Server.berths.add(berth_for("A1", "Ann", ann_id)))
  b1 = manager.send(Server.berths.add(berth_for("B1", "Bo", bo_id)))
  Marina { manager, dee: invited("dee", :dockhand).0, ann, bo, a1, b1 }
}

pub fn march_dates(from: Int, to: Int) -> Dates {
  Dates { from: nights.date(march(from)), to: nights.date(march(to)) }
}

pub fn wait_days(count: Int) { wait(24h * count) }

// Ann's latest dates away.
pub fn Marina.trip(self) -> Trip { copy @ann.send(Server.absences.list(@a1))[0] }
