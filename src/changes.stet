// What a new config means for each program, and how a reload's answer says so.
import ./config { Config, Name, ProgramConfig }
import ./lifecycle { State }

pub type Change = added | removed | restarted | updated

// Compares one name's entries in the old config and the new. Returns none if they're the same.
pub fn Change.of(before: ProgramConfig?, after: ProgramConfig?, state: State) -> Change? {
  claim (result is none) == (before == after)
  claim (result == :added) == (before is none and after is not none)
  claim (result == :removed) == (before is not none and after is none)
  claim (result == :restarted)
    == (before is some(was)
      and after is some(now)
      and was.command != now.command
      and state is not (:stopping | :stopped))

  if before == after { return none }
  old_entry = before else return :added
  new_entry = after else return :removed
  has_new_command = old_entry.command != new_entry.command
  if has_new_command and not state.is_to_stay_down() { :restarted } else { :updated }
}

// Returns the lines of a reload's answer, without their newlines.
pub fn describe(changes: [(Name, Change)], before: Config, after: Config) -> List<Text> {
  var lines = changes.sorted_by(((name, _)) => name[..]).map(((name, change)) => "{change} {name}")
  if before.recent_lines != after.recent_lines { lines.push("set recent_lines") }
  if before.max_line_bytes != after.max_line_bytes { lines.push("set max_line_bytes") }
  if before.max_lag != after.max_lag { lines.push("set max_lag") }
  lines
}
