import ./messages { Vanishing }
import ./planner { Room }
import ./scenario { Change, Flow, Schedule, SiteId, Tick }

// A flow of a made-up region. Its limit also serves as the name of its class.
pub fn flow(home: SiteId, limit_ms: Size, delays_ms: List<Size?>) -> Frozen<Flow> {
  Frozen.of(Flow { region: "region", class: "{limit_ms}", limit_ms, home, delays_ms })
}

pub fn urgent_flow(home: SiteId, limit_ms: Size, delays_ms: List<Size?>) -> Frozen<Flow> {
  Frozen.of(Flow { ..flow(home, limit_ms, delays_ms).value, is_urgent: true })
}

// Each change is a tick and the amount from then on.
pub fn schedule(changes: [(Tick, Size)]) -> Schedule {
  Schedule { changes: changes.map(((at, amount)) => Change { at, amount }) }
}

// The room of site 0, whose target is its whole capacity. `at_hosts` is what sites 1, 2 and so on
// could lend it. None of that is about to go, and there's no more to take.
pub fn plain_room(capacity: Size, at_hosts: [Size]) -> Room {
  site_count = at_hosts.size + 1
  Room {
    home: 0,
    capacity,
    capacity_now: capacity,
    target: capacity,
    available: [Size(0)] + at_hosts,
    takeable: List.filled(site_count, 0),
    vanishing: List.filled(site_count, none),
  }
}

pub fn closure(may_keep: Size) -> Vanishing { Vanishing { cause: :closure, may_keep } }

pub fn lower_limit(may_keep: Size) -> Vanishing { Vanishing { cause: :lower_limit, may_keep } }
