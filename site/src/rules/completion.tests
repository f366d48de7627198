fn offered(typed: Str) -> List<Text> {
  var chart = Chart("Robot")
  for name in ["Do ładowarki", "Ładowanie"] { chart.add_state(name) }
  for name in ["loaded", "low"] { chart.add_flag(name) }
  completions(chart, typed).map(completion => completion.text)
}

expect offered("lad") == ["Ładowanie", "Do ładowarki"]
expect offered("ig") == ["ignore"]
expect offered("Idle +") == ["Idle +loaded", "Idle +low"]
expect offered("Idle +low -lo") == ["Idle +low -loaded"]
expect offered("if low and not loa") == ["if low and not loaded"]

expect offered("if low: Idle; else do")
  == ["if low: Idle; else Do ładowarki", "if low: Idle; else Ładowanie"]

expect offered("if low:")[0] == "if low: Idle"

// Enter picks a completion, so there mustn't be one for a cell that's finished, or blank.
expect offered("Idle") == [] and offered("") == [] and offered(" ") == []
expect offered("Idl +low") == [] and offered("Idle + ; stay") == []
