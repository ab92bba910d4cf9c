fn lights_seen_from(relative: Bearing) -> List<Light> {
  Light.all.filter(light => light.sector().has(relative))
}

expect lights_seen_from(0) == [:masthead, :green, :red]
expect lights_seen_from(each(1, 900, 1124)) == [:masthead, :green]
expect lights_seen_from(1125) == [:masthead, :green, :stern]
expect lights_seen_from(each(1126, 1800, 2474)) == [:stern]
expect lights_seen_from(2475) == [:masthead, :red, :stern]
expect lights_seen_from(each(2476, 2700, 3599)) == [:masthead, :red]

expect doubtful_bands(5) == [Arc { from: 1075, to: 1175 }, Arc { from: 2425, to: 2525 }]
expect nearly_ahead(6) == Arc { from: 3540, to: 60 }
expect not nearly_ahead(0).has(each(1, 1800, 3599))
