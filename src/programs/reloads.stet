// Brings the programs into line with a new config, with all of the stops before the starts.
part of programs

fn Program.change_for(self, config: Config) -> Change? {
  Change.of(if @is_removed { none } else { @config }, config.entry(@config.name), @lifecycle.state)
}

// Returns what a reload of this config would do, for each program that differs.
pub fn Programs.changes_for(self, config: Config) -> List<(Name, Change)> {
  kept_or_removed = @listed.filter_map(id => {
    if @all[id].is_removed { return none }
    (@all[id].config.name, try @all[id].change_for(config))
  })

  added = config.programs.filter(entry => @find(entry.name) is none)
  kept_or_removed + added.map(entry => (entry.name, Change.added))
}

// Takes on a new config, and begins its stops. `do_due_work` does its starts, once those have
// ended.
pub fn Programs.reconfigure(edit self, config: Config) {
  require not @is_shutting_down()

  claim @config == config and process.start never called
  claim every id, before in old @all { @all[id].has_followed(before, config) }
  claim every id in old @all.size..@all.size {
    @all[id].is_removed or @all[id].lifecycle.is_pending
  }

  claim before Children<ProgramId>.stop(_, id) {
    id < old @all.size and (old @all)[id].has_to_stop_for(config)
  }

  @relist(config)
  @config = config
  spec relisted = @all
  ids = @listed.keys()
  for at, id in ids {
    invariant @all.size == relisted.size and every later in ids[at..] { @listed.has(later) }
    invariant every other, before in relisted {
      if ids[at..].has(other) {
        identical(@all[other], before)
      } else {
        @all[other].has_followed(before, config)
      }
    }

    @follow(id, config)
  }
}

// Whether a config leaves it out, or gives it another command.
spec fn Program.has_to_stop_for(self, config: Config) -> Bool {
  config.entry(@config.name)?.command != @config.command
}

// What has to be true of each program after a reload.
spec fn Program.has_followed(self, before: Program, config: Config) -> Bool {
  was = before.lifecycle
  was_stopped = not before.is_removed and was.state is :stopping | :stopped
  if config.entry(before.config.name) is some(entry) {
    is_unchanged = not before.is_removed and entry == before.config
    is_to_start = not was_stopped and (before.is_removed or entry.command != before.config.command)
    not @is_removed
      and @config == entry
      and (not is_unchanged or @lifecycle == was)
      and (not was_stopped or @lifecycle.state == was.state)
      and (not is_to_start
        or (@lifecycle.is_pending and @lifecycle.state is :waiting(_) | :restarting))
      and (@lifecycle.state == was.state
        or (@lifecycle.is_pending and (is_to_start or was.state is :waiting(_) | :gave_up)))
  } else {
    @is_removed
  }
}

// Lists a config's programs in its order, ahead of the others that are listed.
fn Programs.relist(edit self, config: Config) {
  claim every id, before in old @all { identical(@all[id], before) }
  claim every id in old @all.size..@all.size { @all[id].is_gone() }
  claim every id, program in @all { @listed.has(id) or config.entry(program.config.name) is none }

  var listed = Set<ProgramId>()
  for at, entry in config.programs {
    invariant every id in listed { id < @all.size }
    invariant every done in config.programs[..at] {
      any id in listed { @all[id].config.name == done.name }
    }

    listed.add(@id_for(entry, config))
  }

  listed.add_all(@listed)
  @listed = listed
}

// Returns the id for an entry's name, which is a new one if no config has had that name.
fn Programs.id_for(edit self, entry: ProgramConfig, config: Config) -> ProgramId {
  claim result < @all.size and @all[result].config.name == entry.name and @listed == old @listed
  claim every id, before in old @all { identical(@all[id], before) }
  claim every id in old @all.size..@all.size { @all[id].is_gone() }

  if @all.find_where(program => program.config.name == entry.name) is some(id) { return id }
  @all.push(Program.new(entry, config, Clock.monotonic()))
  @all.size - 1
}

// Brings one program into line with a new config.
fn Programs.follow(edit self, id: ProgramId, config: Config) {
  require @listed.has(id)

  claim @all[id].has_followed(old @all[id], config)
  claim @listed == old @listed and @config == old @config and @all.size == old @all.size
  claim every other, before in old @all { other == id or identical(@all[other], before) }

  claim before Children<ProgramId>.stop(_, stopped) {
    stopped == id and (old @all)[id].has_to_stop_for(config) and not (old @all)[id].is_gone()
  }

  // Nobody can attach to a removed program, so it needs no recent lines.
  wanted = config.entry(@all[id].config.name)
  @all[id].output.set_max_recent(if wanted is none { 0 } else { config.recent_lines })

  change = @all[id].change_for(config) else return
  if wanted is some(entry) {
    @all[id].lifecycle.set_policy(entry.restart, Clock.monotonic())
    @all[id].config = entry
    @all[id].is_removed = false
  }

  match change {
    :added | :restarted => {
      @apply(id, :restart)
      @all[id].lifecycle.mark_pending()
    }
    :removed => {
      @apply(id, :stop)
      @all[id].is_removed = true
    }
    :updated => {}
  }
}

// Whether any run that a reload has stopped is still going.
pub fn Programs.is_stopping_for_reload(self) -> Bool {
  claim every program in @all {
    if program.lifecycle.state is :running(_) | :stopping | :restarting and not result {
      not program.is_removed and not program.lifecycle.is_pending
    }
  }

  @listed.any(id => {
    (@all[id].is_removed or @all[id].lifecycle.is_pending)
      and @all[id].lifecycle.state.has_process()
  })
}

// Returns how many programs may have a process at once, from now until the next reload. Those that
// a reload stops count until they've ended, but never run beside those that it starts.
pub fn Programs.most_at_once(self) -> Size {
  claim result >= @config.programs.size

  before_the_starts = @listed.count(id => {
    program = @all[id]
    program.lifecycle.state.has_process()
      or not (program.is_removed or program.lifecycle.is_pending)
  })

  max(before_the_starts, @config.programs.size)
}

fn Programs.release_pending(edit self) {
  claim before Lifecycle.release(_) { last Programs.is_stopping_for_reload returned false }
  claim @is_stopping_for_reload() or every id in @listed { not @all[id].lifecycle.is_pending }

  if @is_stopping_for_reload() { return }
  for id in @listed { @all[id].lifecycle.release() }
}

// Stops listing the removed programs whose exits have been recorded.
pub fn Programs.unlist_removed(edit self) {
  @listed.retain(id => not (@all[id].is_gone() and @all[id].lifecycle.unrecorded is none))
}
