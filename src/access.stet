// Who may look inside a private row. A claim in main.stet says that there's no other way.
import server/http
import server/private_rows
import ./plan { Plan }
import ./state { State }
import ./week { WeekId }

pub fn own_plan(state: State, caller: http.SignedIn<Text>, week: WeekId) -> Plan? {
  claim before private_rows.read_as(owner) { owner == caller.id }

  stored = try state.plans.get((week, caller.id))
  stored.read(private_rows.read_as(caller.id))?.plan
}
