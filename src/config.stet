// The operator's config file.
import json { Json }
import settings
import ./policy { Period, Policy }
import ./viewers { MaxLag }

// A name is one word of a request, and begins each line that a viewer is sent.
pub type Name = Text
  where is_name(it), "must begin with a letter or a digit, and have only those and . _ -"

pub fn is_name(text: Str) -> Bool {
  first = text.bytes.first() else return false
  (first.is_letter() or first.is_digit())
    and text.bytes.all(byte => byte.is_letter() or byte.is_digit() or byte is '.' | '_' | '-')
}

pub type Words = List<Text> where not it.is_empty(), "must name a program to run"

pub data ProgramConfig {
  name: Name,
  command: Words,
  restart: Policy = Policy {},
  stop_grace: Period = 10s,  // The time between SIGTERM and SIGKILL.
}

pub ProgramConfig is Json { stop_grace as "stop_grace_ms" }

pub type ProgramConfigs = List<ProgramConfig>
  where has_distinct_names(it), "two programs have the same name"

fn has_distinct_names(programs: [ProgramConfig]) -> Bool {
  Set.of(programs.map(program => copy program.name)).size == programs.size
}

pub data Config {
  programs: ProgramConfigs,
  recent_lines: Size = 100,
  max_line_bytes: LineLimit = 64 << 10,  // This includes the newline.
  max_lag: MaxLag = MaxLag {},
}

pub type LineLimit = Size where it >= 1

pub Config is Json

pub fn Config.read(file: Path) -> Config { settings.json_file<Config>(file) }

pub fn Config.entry(self, name: Str) -> ProgramConfig? {
  claim if result is some(entry) {
    entry.name == name and @programs.has(entry)
  } else {
    every program in @programs { program.name != name }
  }

  @programs.first_where(program => program.name == name)
}
