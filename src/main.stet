// A service that measures the waits for campus shuttles, and traces where they bunch. NOTES.md
// lists the rules that must always hold.
import cores
import settings
import system
import server/config
import server/http
import server/saved_state
import server/saved_state_disk
import ./access
import ./api/buses
import ./api/clump_reports
import ./api/events
import ./api/lap_reports
import ./api/outages
import ./api/routes
import ./api/stops
import ./state { database }

fn add_routes(edit router: http.Router<Text>) {
  // Every other endpoint is for dispatchers alone, including any that's added later.
  claim before http.Router.adds(_, endpoint, _) {
    match endpoint.text {
      "GET /routes" | "GET /routes/:route_id" | "GET /routes/:route_id/stops/:stop/waits"
        | "GET /routes/:route_id/stops/:stop/gaps" | "GET /healthz" => not endpoint.writes
      "POST /routes/:route_id/events" => endpoint.entry is :credential
      else => endpoint.entry is :staff
    }
  }

  routes.add_routes(edit router)
  buses.add_routes(edit router)
  events.add_routes(edit router)
  outages.add_routes(edit router)
  stops.add_routes(edit router)
  lap_reports.add_routes(edit router)
  clump_reports.add_routes(edit router)
  router.health("/healthz", () => true)
}

pub fn main() {
  system.private_file_modes()
  host = settings.host("HOST") else "127.0.0.1"
  port = settings.port("PORT") else 8080
  dispatchers = config.tokens_from_env("DISPATCHER_TOKENS")
  http_config = http.Config { max_body: 1 << 20, staff_role: access.dispatcher_role }

  // Check the settings first, since opening the data may upgrade it, and that can't be undone.
  http_config.validate(host)
  with saved_state.Store = saved_state_disk.open(database) {
    cores.each(config.core_count(port), _ => {
      http.serve(
        host,
        port,
        http_config,
        request => access.sign_in(dispatchers, request),
        http.coded_errors,
        add_routes,
        store: database.upkeep(),
      )
    })
  }
}
