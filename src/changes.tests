// Compares generated reloads, with operators and viewers at the same time, to a plain model.
import net
import server/scenarios { HostProcess, wait }
import ./lifecycle { Action }
import ./scenes {
  ask, config_of, entry, log_records, long_run, read_to_end, recorded_exits, send_raw, set_config,
  start_supervisor, stubborn_run, with_config,
}

with scenarios

type Who = a | b | c

// `slow` takes a second to stop.
data Setting { is_slow: Bool, is_patient: Bool }

// A reload, and the requests that others make just after it has begun.
data Round { settings: [Setting?; 3], requests: Requests }
type Requests = List<(Action, Who)> where it.size <= 3
type Rounds = List<Round> where it.size <= 5

fn Setting.program(self) -> Str {
  if @is_slow { "slow" } else { "quick" }
}

fn Round.config(self) -> Text {
  config_of(Who.all.filter_map(who => {
    setting = try @settings[Int(who)]
    policy = "\"restart\": \{\"max_quick_failures\": {if setting.is_patient { 20 } else { 10 }}}"
    entry(who.name, "{setting.program()} {who}", `"stop_grace_ms": 1000, ` + policy)
  }))
}

data Model { setting: Setting? = none, is_stopped: Bool = false }

// Returns the word for it in the answer, or "" if there's none.
fn Model.reload(edit self, setting: Setting?) -> Str {
  before = replace(edit @setting, setting)
  if before is none { @is_stopped = false }
  match (before, setting) {
    (none, none) => ""
    (none, some(_)) => "added"
    (some(_), none) => "removed"
    (some(was), some(now)) if was.is_slow != now.is_slow and not @is_stopped => "restarted"
    (some(was), some(now)) => if was == now { "" } else { "updated" }
  }
}

// Returns the log's starts and exits, such as "started a".
fn events(supervisor: HostProcess) -> List<Text> {
  records = log_records(supervisor, ["started", "exited"])
  records.map(record => "{record.message()} {record.text("program")}")
}

// Checks one round's starts and exits, given what the answer says of each program.
fn Round.check_events(self, words: [Str], was_running: [Bool], happened: [Text]) {
  for who in Who.all {
    word = words[Int(who)]
    if word is "" | "updated" and not @requests.any(((_, named)) => named == who) {
      expect not happened.has("started {who}") and not happened.has("exited {who}")
    }

    if word is "removed" | "restarted" and was_running[Int(who)] {
      ended = happened.find("exited {who}") else panic("{who} wasn't stopped")
      for other in Who.all.filter(other => words[Int(other)] is "added" | "restarted") {
        expect not happened[..ended].has("started {other}")
      }
    }
  }
}

test "through any reloads, only what differs changes, stops come first and no name is mixed up" (
  rounds: Rounds,
) {
  set_time_limit(120s)
  with_config(config_of([]), () => {
    Exec.register("quick", long_run)
    Exec.register("slow", stubborn_run)
    supervisor = start_supervisor()
    var models = List.filled(3, Model {}), viewers = List<(Who, net.Conn)>()
    for round in rounds + [Round { settings: [none; 3], requests: [] }] {
      was_running = models.map(model => model.setting is not none and not model.is_stopped)
      var words = List<Str>(), answer = ""
      for who in Who.all {
        words.push(models[Int(who)].reload(round.settings[Int(who)]))
        if words[Int(who)] != "" { answer.add("{words[Int(who)]} {who}\n") }
      }

      earlier = events(supervisor).size
      set_config(round.config())
      reloader = send_raw("reload\n")
      var operators = List<net.Conn>()
      for (action, who) in round.requests {
        wait(100ms)
        operators.push(send_raw("{action} {who}\n"))
        models[Int(who)].is_stopped = action is :stop
      }

      wait(5s)
      expect read_to_end(reloader) == "{answer}.ok\n"
      for at, (_, who) in round.requests {
        is_refused = read_to_end(operators[at]) == ".error no program is named {who}\n"
        expect is_refused == (models[Int(who)].setting is none)
      }

      round.check_events(words, was_running, events(supervisor)[earlier..])
      rows = ask("list").stdout.lines()[1..].map(row => row.words().list()[..2].join(" "))
      expect rows == Who.all.filter_map(who => {
        _ = try models[Int(who)].setting
        "{who} {if models[Int(who)].is_stopped { "stopped" } else { "running" }}"
      })

      for who in Who.all {
        model = models[Int(who)]
        setting = model.setting else continue
        if not model.is_stopped {
          expect Exec.calls.last_where(call => call[1] == who.name)?.first() == setting.program()
        }

        viewers.push((who, send_raw("attach {who}\n")))
      }

      wait(100ms)
    }

    for (who, viewer) in viewers {
      lines = read_to_end(viewer).lines().map(line => copy line)
      expect lines.last_items(2) == ["{who} note: removed", ".ok"]
      expect lines.count(line => line.ends_with("removed")) == 1
      expect lines.count(line => line.starts_with("{who} ")) == lines.size - 1
    }

    for who in Who.all {
      runs = recorded_exits()
        .filter_map(exit => exit.strip_prefix("\"{who}\",\"run\":")?.cut(',').0.to_int())
      expect runs == List.filled_by(Exec.calls.count(call => call[1] == who.name), at => at + 1)
    }
  })
}
