import json
import ./api/campus { blue_loop }

type Edit = add_event | mark_full | put_route | issue_key | revoke_key | put_outage | remove_outage

// Whether the rules let this caller make the edits in one change. Events and keys are b1's.
fn is_allowed(edits: [Edit], caller: Str, role: Int) -> Bool {
  key: EventKey = ("blue", "gym", 0, "b1", "departure")
  var before = State {}
  before.events.put(key, EventRow { full: false })
  before.buses.put("b1", BusKey { hash: "old" })
  outage = Frozen.of(Outage { start: 0, end: none, stops: none, reason: "roadworks" })
  before.outages.put(("blue", "old"), outage)

  var after = copy before, tx = saved_state.fake_tx(caller, Moment.epoch(), role)
  for change in edits {
    match change {
      :add_event => after.events.put(("blue", "gym", 1, "b1", "arrival"), EventRow { full: false })
      :mark_full => after.events.put(key, EventRow { full: true })
      :put_route => after.routes.put("blue", json.decode<Route>(blue_loop))
      :issue_key => after.buses.put("b1", BusKey { hash: "new" })
      :revoke_key => after.buses.remove("b1")
      :put_outage => after.outages.put(("blue", "new"), outage)
      :remove_outage => after.outages.remove(("blue", "old"))
    }
  }

  saved_state.run_rules(before, after, edit tx)
  tx.broken_rule is none
}

test "the store takes events only from their own bus, and all else only from dispatchers" {
  change = each(Edit.all)
  is_event = change is :add_event | :mark_full
  expect is_allowed([change], "bus:b1", bus_role) == is_event
  expect is_allowed([change], each("dana", "bus:b1"), dispatcher_role) == not is_event
  expect not is_allowed([change], each("bus:b2", "bus:b10", "b1", ""), bus_role)
}

test "the store refuses a change to outages that also changes a route" {
  change = each(Edit.put_outage, Edit.remove_outage)
  expect not is_allowed([change, :put_route], "dana", dispatcher_role)
}
