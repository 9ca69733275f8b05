// Writes the scenario files of the hand-made tests. The pieces of text are JSON without its braces.
import ./scenario { Scenario }
import ./scenario_file

pub data Sketch {
  ticks: Int,
  policy: Text = policy_with(),
  network: Text? = none,
  classes: Text = `"video": {"limit_ms": 60}`,
  sites: List<Text>,
  regions: List<Text>,
}

pub const chat_and_bulk = `"chat": {"limit_ms": 30}, "bulk": {"limit_ms": 200}`
pub const api_and_bulk = `"api": {"limit_ms": 30, "urgent": true}, "bulk": {"limit_ms": 200}`

pub const api_video_and_bulk = `"api": {"limit_ms": 30, "urgent": true}, `
  + `"video": {"limit_ms": 60, "urgent": true}, "bulk": {"limit_ms": 200}`

pub fn Sketch.json(self) -> Text {
  network = if @network is some(faults) { "\"network\": \{{faults}}," } else { "" }
  """
    \{
      "ticks": {@ticks},
      "policy": \{{@policy}},
      {network}
      "classes": \{{@classes}},
      "sites": \{{@sites.join(", ")}},
      "regions": \{{@regions.join(", ")}}
    }
    """
}

pub fn Sketch.scenario(self) -> Scenario { scenario_file.parse(@json()) }

pub fn policy_with(
  step: Int = 20,
  return_step: Int = 5,
  target_percent: Int = 100,
  more: Str = "",
) -> Text {
  steps = "\"step\": {step}, \"return_step\": {return_step}"
  "{steps}, \"target_percent\": {target_percent}{after_comma(more)}"
}

pub fn site(name: Str, capacity: Int, more: Str = "") -> Text {
  "\"{name}\": \{\"capacity\": {capacity}{after_comma(more)}}"
}

// The first of `delays_ms` is to the region's home. Each change is a tick and the demand from then.
pub fn region(name: Str, delays_ms: [(Str, Int)], demand: Str, changes: [(Int, Str)] = []) -> Text {
  delays = delays_ms.map(((to, delay)) => "\"{to}\": {delay}").join(", ")
  later = changes.map(((at, changed)) => "\{\"at\": {at}, \"demand\": \{{changed}}}").join(", ")
  """
    "{name}": \{
      "home": "{delays_ms[0].0}", "delay_ms": \{{delays}},
      "demand": \{{demand}}, "changes": [{later}]
    }
    """
}

fn after_comma(settings: Str) -> Text {
  if settings.is_empty() { "" } else { ", {settings}" }
}
