// A simulated engine for the tests. Its frames have two bytes, and it's meant to be played at
// 1,000 frames a second, so that a frame is a millisecond.
import sim
import ./audio { Format }
import ./engine { Engine }
import ./pattern { Pattern, Span }
import ./plan { Plan }
import ./search { Goal, Target }
import ./setup as setups { Setup }

pub const format = Format { rate: 1000, channels: 1, encoding: :s16 }

pub const setup = Setup {
  format,
  buffer: 20ms,
  link_frames: Habits {}.link_bytes / 2,
  period: 1ms,
  startup: 50ms,
}

pub fn plan(patterns: [Str]) -> Plan {
  Plan {
    setup,
    patterns: patterns.map(text => Pattern.read(text) else panic("it's a pattern")),
    lead: 10ms,
    watch: 50ms,
  }
}

pub fn search(target: Target, step: Span, patterns: [Str]) -> Plan {
  Plan { ..plan(patterns), repeats: 2, goal: Goal { target, step } }
}

pub fn limited(base: Plan, limit: Duration) -> Plan {
  Plan { ..base, setup: Setup { ..base.setup, deadline: Clock.monotonic() + limit } }
}

pub data Habits {
  bytes_per_ms: Size = 8,  // 2 is just fast enough
  link_bytes: Size = 16,   // the most that it can make ahead of the listener
  write_bytes: Size = 8,   // what it's said to write at a time
  silent_for: Duration = 0s,
  total_bytes: Size = 1 << 40,
  on_resume: Reaction = :carries_on,
  calm_resumes: Size = 0,        // how many go by before it reacts
  calm_starts: List<Size> = [],  // the runs, counted from 1, in which it never does
  ready_bytes: Size = 0,         // a block that it writes the moment that it's resumed
  ms_to_wake: Size = 0,          // how long it then takes to get going
  ms_to_find: Size = 0,          // how long it takes to tell the last of its processes to stop
  ms_to_stop: Size = 0,
  ms_until_stall: Size = 0,  // from its start
  ms_stalled: Size = 0,
  steady_starts: List<Size> = [1, 2],  // the runs that have no stall
  ms_overslept: Size = 0,              // how late the listener's first wait after a pause ends
  is_caught_writing: Bool = false,     // whether its next block comes just as it's being frozen
  is_seen_to_stop: Bool = true,
  stays_frozen: Bool = true,
  noise_from_byte: Size = 1 << 40,  // From here on, each run sounds different.
  good_starts: Size = 1 << 40,
  bad_start: BadStart = :refused,      // how each start after those goes
  reseeded_from_byte: Size = 1 << 40,  // From here on, all but the first two runs do.
}

pub type Reaction = carries_on | skips_a_frame | crashes | hangs

pub type BadStart = refused | exits_at_once | stays_silent

pub type Event = byte_taken | byte_taken_frozen | frozen | resumed | stopped

pub shared type Synth {
  pub habits: Habits = Habits {},
  pub starts: Size = 0,
  pub is_running: Bool = false,
  pub is_frozen: Bool = false,
  pub bytes_read: Size = 0,
  pub diary: List<(MonotonicTime, Event)> = [],  // the latest run, as the engine saw it
  bytes_made: Size = 0,
  last_byte: Size = 0,
  resumes: Size = 0,
  has_crashed: Bool = false,
  next_oversleep: Size = 0,
  skips: List<Size> = [],  // where in the stream it left a frame out
  started: MonotonicTime = MonotonicTime.distant_past(),
  worked_until: MonotonicTime = MonotonicTime.distant_past(),
}

pub fn synth() -> Synth { Synth {} }

// Sets a simulation up. No task wakes late in it, so a run's figures are exact.
pub fn Synth.prepare(edit self, habits: Habits) {
  sim.set_max_delay(0ms)
  @habits = habits
}

// Makes the bytes that it has had time for.
fn Synth.work(edit self) {
  ms = (Clock.monotonic() - @worked_until).ms()
  if ms <= 0 { return }
  stalled = @ms_stalled_by(@worked_until + ms * 1ms) - @ms_stalled_by(@worked_until)
  @worked_until += ms * 1ms
  if not @is_frozen { @write((ms - stalled) * @habits.bytes_per_ms) }
}

fn Synth.ms_stalled_by(self, time: MonotonicTime) -> Int {
  if @habits.steady_starts.has(@starts) { return 0 }
  ((time - @started).ms() - @habits.ms_until_stall).clamp(0, @habits.ms_stalled)
}

fn Synth.write(edit self, bytes: Size) {
  most = min(@bytes_read + @habits.link_bytes, @last_byte)
  @bytes_made = min(@bytes_made + bytes, most)
}

fn Synth.note(edit self, event: Event) { @diary.push((Clock.monotonic(), event)) }

fn Synth.starts_badly(self, how: BadStart) -> Bool {
  @starts > @habits.good_starts and @habits.bad_start == how
}

fn Synth.has_ended(self) -> Bool {
  @bytes_read == @habits.total_bytes or (@has_crashed and @bytes_read == @last_byte)
}

pub Synth is Engine {
  fn start(edit self) -> Engine.start {
    @starts += 1
    if @starts_badly(:refused) { return :failed("no such file") }
    @is_running = true
    @bytes_read = 0
    @bytes_made = 0
    @has_crashed = @starts_badly(:exits_at_once)
    @last_byte = if @has_crashed or @starts_badly(:stays_silent) { 0 } else { @habits.total_bytes }
    @resumes = 0
    @skips = []
    @diary = []
    @started = Clock.monotonic()
    @worked_until = Clock.monotonic() + @habits.silent_for
    :started
  }

  fn read(edit self, edit into: List<u8>, max_bytes: Size) -> Engine.read {
    @work()
    if @has_ended() { return :closed }
    for _ in 0..min(max_bytes, @bytes_made - @bytes_read) {
      skipped = 2 * @skips.count(at => at <= @bytes_read)
      is_reseeded = @starts > 2 and @bytes_read >= @habits.reseeded_from_byte
      noise = if is_reseeded or @bytes_read >= @habits.noise_from_byte { @starts } else { 0 }
      into.push(u8((@bytes_read + skipped + noise) % 251))
      @bytes_read += 1
      @note(if @is_frozen { :byte_taken_frozen } else { :byte_taken })
    }

    :open
  }

  fn wait_for_output(edit self, _longest: Duration) -> Engine.wait_for_output {
    Sim.delay(1 + replace(edit @next_oversleep, 0))
    :done
  }

  fn check_activity(edit self) -> Engine.check_activity {
    @work()
    if @has_crashed or @bytes_made == @habits.total_bytes { return :seen(:unknown) }
    now = Clock.monotonic()
    is_stalled = @bytes_made == @last_byte or @ms_stalled_by(now) > @ms_stalled_by(now - 1ms)
    is_full = @bytes_made == @bytes_read + @habits.link_bytes
    :seen(if is_full and not is_stalled { :waiting_for_room } else { :free(@bytes_made) })
  }

  fn measure_writes(self) -> Engine.measure_writes { :bytes(@habits.write_bytes) }

  fn freeze(edit self, _patience: Duration) -> Engine.freeze {
    @work()
    if @habits.is_caught_writing { @write(@habits.bytes_per_ms) }
    @is_frozen = true
    @note(:frozen)
    since = Clock.monotonic() + @habits.ms_to_find * 1ms
    Sim.delay(@habits.ms_to_find + @habits.ms_to_stop)
    if @habits.is_seen_to_stop { :frozen(since) } else { :not_seen_to_stop }
  }

  fn check_frozen(self) -> Engine.check_frozen {
    if @habits.stays_frozen { :still_frozen } else { :may_have_run }
  }

  fn resume(edit self) {
    @work()
    @is_frozen = false
    @note(:resumed)
    @next_oversleep = @habits.ms_overslept
    @write(@habits.ready_bytes)
    @worked_until = Clock.monotonic() + @habits.ms_to_wake * 1ms
    @resumes += 1
    if @resumes <= @habits.calm_resumes or @habits.calm_starts.has(@starts) { return }
    match @habits.on_resume {
      :carries_on => {}
      :skips_a_frame => @skips.push(@bytes_made)
      :crashes | :hangs => @last_byte = @bytes_made
    }

    @has_crashed = @habits.on_resume is :crashes
  }

  fn stop(edit self) -> Engine.stop {
    @is_running = false
    @note(:stopped)
    :ended(
      if @has_crashed { :exited(7) } else if @has_ended() { :exited(0) } else { :still_running }
    )
  }
}
