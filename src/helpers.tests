import ./scenario { Flow, SiteId }

// A flow of a made-up region. Its limit also serves as the name of its class.
pub fn flow(home: SiteId, limit_ms: Size, delays_ms: List<Size?>) -> Frozen<Flow> {
  Frozen.of(Flow { region: "region", class: "{limit_ms}", limit_ms, home, delays_ms })
}

pub fn urgent_flow(home: SiteId, limit_ms: Size, delays_ms: List<Size?>) -> Frozen<Flow> {
  Frozen.of(Flow { ..flow(home, limit_ms, delays_ms).value, is_urgent: true })
}
