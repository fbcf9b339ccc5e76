{
  "programs": [
    {"name": "clock", "command": ["sh", "-c", "while date; do sleep 1; done"]},
    {
      "name": "flaky",
      "command": ["sh", "-c", "echo out of luck >&2; exit 3"],
      "restart": {"max_quick_failures": 3}
    }
  ]
}
