fn problem_with(programs: Str) -> Text {
  _ = json.decode_strict<Config>("\{\"programs\": [{programs}]}") catch e { return "{e}" }
  "none"
}

test "a program needs only a name and a command" {
  config = json.decode_strict<Config>(`{"programs": [{"name": "web", "command": ["httpd", "-f"]}]}`)
  expect config.programs == [ProgramConfig { name: "web", command: ["httpd", "-f"] }]
}

test "a program has its own policy" {
  program = json.decode_strict<ProgramConfig>(`
    {
      "name": "web", "command": ["httpd"], "stop_grace_ms": 5,
      "restart": {
        "base_delay_ms": 1, "max_delay_ms": 2, "healthy_after_ms": 3, "max_quick_failures": 4,
        "jitter_percent": 50
      }
    }
    `)
  expect program.stop_grace == 5ms
  expect program.restart == Policy {
    base_delay: 1ms,
    max_delay: 2ms,
    healthy_after: 3ms,
    max_quick_failures: 4,
    jitter_percent: 50,
  }
}

test is_name {
  "web-1.a_b" => true
  "9"         => true
  ""          => false
  ".ok"       => false
  "-v"        => false
  "a b"       => false
  "a\nb"      => false
}

test "a mistake is refused, with its reason" {
  expect problem_with(`{"name": "a b", "command": ["a"]}`).contains("must begin with a letter")
  expect problem_with(`{"name": "a", "command": []}`).contains("must name a program to run")
  expect problem_with(`{"name": "a", "command": ["a"]}, {"name": "a", "command": ["b"]}`)
    .contains("two programs have the same name")
  expect problem_with(`{"name": "a", "command": ["a"], "restart": {"max_delay_ms": 0}}`)
    .contains("must be above 0")
  expect problem_with(`{"name": "a", "command": ["a"], "restart": {"max_quick_failures": 0}}`)
    .contains("max_quick_failures")
}
