const valid = """
  \{
    "ticks": 10, "policy": \{"step": 10, "return_step": 5},
    "classes": \{"bulk": \{"limit_ms": 200}, "chat": \{"limit_ms": 30}, "game": \{"limit_ms": 1}},
    "sites": \{
      "oslo": \{"capacity": 100, "changes": [\{"at": 7, "capacity": 5}, \{"at": 3, "capacity": 50}]},
      "rome": \{"capacity": 80},
      "lima": \{"capacity": 60}
    },
    "regions": \{
      "north": \{
        "home": "oslo",
        "delay_ms": \{"rome": 40, "oslo": 5},
        "demand": \{"chat": 20},
        "changes": [\{"at": 4, "demand": \{"bulk": 9}}, \{"at": 6, "demand": \{"chat": 2}}]
      }
    },
    "network": \{
      "seed": 7, "loss_percent": 20, "repeat_percent": 3, "max_delay_ticks": 4,
      "cuts": [\{"sites": ["rome"], "during": \{"from": 2, "until": 5}}]
    }
  }
  """

// Returns the message for the valid scenario with one piece of its text replaced.
fn complaint(piece: Str, replacement: Str) -> Text {
  _ = parse(valid.replace(piece, replacement)) catch e { return e.message }
  "accepted"
}

test "changes apply in time order, however they're listed" {
  capacity = parse(valid).sites[0].capacity
  expect [0, 2, 3, 6, 7].map(now => capacity.at(now)) == [100, 100, 50, 50, 5]
}

test "a region has a flow for each class that it uses, the most sensitive first" {
  [chat, bulk] = parse(valid).demands else panic("expected two flows")
  expect chat.flow.value
    == Flow { region: "north", class: "chat", limit_ms: 30, home: 0, delays_ms: [5, 40, none] }
  expect [0, 4, 6].map(now => chat.requests.at(now)) == [20, 20, 2]
  expect [0, 4, 6].map(now => bulk.requests.at(now)) == [0, 9, 9]
}

test "a change at tick 0 replaces the starting amount" {
  expect parse(valid.replace(`"at": 3`, `"at": 0`)).sites[0].capacity.at(0) == 50
}

test "the sites and classes that a scenario names have to exist" {
  expect complaint(`"home": "oslo"`, `"home": "bern"`) == "region north names an unknown site: bern"
  expect complaint(`"rome": 40`, `"bern": 40`) == "region north names an unknown site: bern"
  expect complaint(`"chat": 20`, `"mail": 20`) == "region north names an unknown class: mail"
  expect complaint(`"bulk": 9`, `"mail": 9`) == "region north names an unknown class: mail"
}

test "a region's home has to be within the limits of its classes" {
  expect complaint(`"oslo": 5`, `"lima": 5`) == "region north has no delay to its home, oslo"
  expect complaint(`"oslo": 5`, `"oslo": 30`) == "accepted"
  expect complaint(`"oslo": 5`, `"oslo": 31`)
    == "region north is 31 ms from its home, oslo, but chat has a limit of 30 ms"
}

test "a class is ordinary unless it says that it's urgent" {
  expect not parse(valid).has_urgent_class
  scenario =
    parse(valid.replace(`30}`, `30, "urgent": true}`).replace(`1}}`, `1, "urgent": true}}`))
  expect scenario.has_urgent_class
  expect scenario.demands.map(demand => demand.flow.is_urgent) == [true, false]
}

test "an urgent class's limit has to be lower than every ordinary one's" {
  expect complaint(`"limit_ms": 1}`, `"limit_ms": 29, "urgent": true}`) == "accepted"
  expect complaint(`"limit_ms": 1}`, `"limit_ms": 30, "urgent": true}`)
    == "urgent class game has a limit of 30 ms, "
      + "which isn't lower than the 30 ms of ordinary class chat"
  expect complaint(`"limit_ms": 30}`, `"limit_ms": 30, "urgent": true}`)
    .ends_with("the 1 ms of ordinary class game")
}

test "an amount can't change twice in a tick" {
  expect complaint(`"at": 7`, `"at": 3`) == "the capacity of oslo changes twice at tick 3"
}

test "misspelled fields, repeated names and numbers out of range are refused" {
  expect complaint(`"capacity": 80`, `"capacity": 80, "capcity": 1`)
    .contains("line 6: capcity isn't allowed")
  expect complaint(`"lima"`, `"rome"`).contains("appears twice")
  expect complaint(`"capacity": 80`, `"capacity": -1`).contains("must be at least 0")
  expect complaint(`"chat": 20`, `"chat": 10000000000000000`).starts_with("too many requests")
}

test "a guest limit is a whole number, and isn't negative" {
  expect complaint(`"capacity": 80`, `"capacity": 80, "guest_limit": 0`) == "accepted"
  expect complaint(`"capacity": 80`, `"capacity": 80, "guest_limit": ` + each("-1", "2.5"))
    .contains("guest_limit")
  expect complaint(`"capacity": 50`, `"guest_limit": ` + each("-1", "2.5")).contains("guest_limit")
}

test "a site's change leaves what it doesn't give as it was" {
  changes = `"guest_limit": 9}, {"at": 8, "capacity": 6, "guest_limit": 0`
  site = parse(valid.replace(`"capacity": 50`, changes)).sites[0]
  expect [2, 3, 7, 8].map(now => site.capacity.at(now)) == [100, 100, 5, 6]
  expect [2, 3, 7, 8].map(now => site.guest_limit.at(now)) == [no_limit, 9, 9, 0]
}

test "a policy has the defaults that README.md gives" {
  expect parse(valid).policy == Policy {
    step: 10,
    return_step: 5,
    target_percent: 90,
    calm_ticks: 10,
    lease_ticks: 8,
    notice_ticks: 20,
  }
}

test "a policy has to make sense" {
  expect complaint(`"step": 10`, `"step": 4`).contains("return_step can't be more than step")
  expect complaint(`"return_step": 5`, `"return_step": 0`).contains("return_step")
  expect complaint(`"step": 10`, `"step": 10, "target_percent": 101`).contains("target_percent")
}

test "the network's faults are read and checked" {
  cuts = [Cut { sites: [1], during: Period { from: 2, until: 5 } }]
  expect parse(valid).faults
    == Faults { seed: 7, loss_percent: 20, repeat_percent: 3, max_delay_ticks: 4, cuts }
  expect complaint(`["rome"]`, `["bern"]`) == "a cut names an unknown site: bern"
  expect complaint(`"until": 5`, `"until": 2`).contains("until has to be after from")
  expect complaint(`"max_delay_ticks": 4`, `"max_delay_ticks": 0`).contains("max_delay_ticks")
}

test "a lease or a delay that would end after the last possible tick is refused" {
  longest = Size.largest()
  expect complaint(`"step": 10`, `"step": 10, "lease_ticks": ` + "{longest}")
    .starts_with("too many ticks")
  expect complaint(`"max_delay_ticks": 4`, `"max_delay_ticks": ` + "{longest}")
    .starts_with("too many ticks")
}

test "a damaged file is read or refused, and never panics" (position: u16, new_byte: u8?) {
  var source = copy valid.bytes
  index = Int(position) % source.size
  if new_byte is some(byte) { source[index] = byte } else { source.truncate(index) }
  _ = parse(source) catch _ { return }
}
