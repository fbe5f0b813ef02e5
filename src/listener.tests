import tasks
import ./buffer { Dropout }
import ./pattern { Pattern }
import ./synth { Habits, synth }

with Engine = synth()

const undisturbed = Script { lead: 200ms, max_frames: 1000 }

fn recorded(habits: Habits, script: Script = undisturbed) -> Recording {
  Engine.prepare(habits)
  record(synth.setup, script)
}

test "a fast engine is read at the rate of playback" {
  playback = recorded(Habits {}).playback
  buffer = playback.buffer
  expect (buffer.received, buffer.played, buffer.buffered, buffer.silent) == (220, 200, 20, 0)
  expect playback.samples.size == 440 and not playback.is_closed and playback.longest_holdup == 0s
  expect not Engine.is_running
}

test "a slow engine runs the buffer dry, though it writes half a frame at a time" {
  buffer = recorded(Habits { bytes_per_ms: 1 }).playback.buffer
  expect buffer.received == 120 and buffer.asked() == 200
  expect buffer.dropouts().size > 0
}

test "playback doesn't begin until the buffer is full" {
  expect recorded(Habits { silent_for: 45ms, bytes_per_ms: 2 }).playback.buffer.silent == 0
}

test "a run reads no more than it's allowed" {
  playback = recorded(Habits {}, Script { ..undisturbed, max_frames: 70 }).playback
  expect playback.buffer.received == 70 and Engine.bytes_read == 140
}

test "the end of the output ends the run, and isn't a dropout" {
  Recording { playback, ending, .. } = recorded(Habits { total_bytes: 101 })
  expect playback.is_closed and ending == :exited(0)
  expect playback.buffer.received == 50 and playback.buffer.silent == 0
}

test "an engine that never fills the buffer is stopped" {
  expect recorded(Habits { silent_for: 1h }) fails :too_slow_to_start(70ms)
  expect not Engine.is_running
  expect recorded(Habits { total_bytes: 39 }) fails :ended_unheard(:exited(0))
}

test "a run that's canceled stops the engine" {
  time = each(2ms, 100ms)
  expect tasks.limit_waits(time, () => recorded(Habits {})) fails :interrupted
  expect Engine.starts == 1 and not Engine.is_running
}

fn pausing(text: Str) -> Script {
  pattern = Pattern.read(text) else panic("it's a pattern")
  Script { lead: 10ms, pattern, watch: 50ms, max_frames: 1000 }
}

test "a pause as long as the buffer is survived, and a longer one isn't" {
  survived = recorded(Habits {}, pausing("20ms")).playback.buffer
  expect survived.dropouts().is_empty() and survived.needed() == 20
  emptied = recorded(Habits {}, pausing("21ms")).playback.buffer
  expect emptied.dropouts() == [Dropout { position: 30, frames: 1 }] and emptied.needed() == 21
}

test "a burst's pauses and gaps have their planned lengths, and the watch follows them" {
  playback = recorded(Habits {}, pausing("3x5ms/7ms")).playback
  expect playback.pauses.map(pause => (pause.start, pause.end))
    == [(10ms, 15ms), (22ms, 27ms), (34ms, 39ms)]
  expect playback.buffer.asked() == 89 and playback.longest_holdup == 0s
}

test "a burst empties a buffer that outlasts each of its pauses" {
  expect recorded(Habits {}, pausing("4x15ms/10ms")).playback.buffer.silent == 0
  expect recorded(Habits {}, pausing("4x15ms/1ms")).playback.buffer.silent > 0
}

test "a pause that overruns counts for its real length, and the next gap is still whole" {
  playback = recorded(Habits { ms_to_stop: 30 }, pausing("2x5ms/20ms")).playback
  expect playback.pauses.map(pause => (pause.start, pause.end)) == [(10ms, 40ms), (60ms, 90ms)]
  expect playback.buffer.dropouts().map(dropout => dropout.frames) == [10, 10]
}

test "a process that's found late is still frozen for the whole pause" {
  playback = recorded(Habits { ms_to_find: 4 }, pausing("5ms")).playback
  expect playback.pauses.map(pause => (pause.start, pause.end)) == [(10ms, 19ms)]
}

test "a run that's canceled at any moment resumes the engine and stops it" {
  time = each(1..60) * 1ms
  habits = Habits { ms_to_stop: 3 }
  expect tasks.limit_waits(time, () => recorded(habits, pausing("2x10ms/5ms"))) fails :interrupted
  expect not Engine.is_frozen and not Engine.is_running
}

// Checks that the run is over at the deadline, and has left no engine behind.
fn recorded_for(
  time: Duration,
  habits: Habits,
  script: Script,
  period: Duration = 1ms,
) -> Recording? {
  Engine.prepare(habits)
  deadline = Clock.monotonic() + time
  recording: Recording? = record(
    Setup { ..synth.setup, period, deadline },
    script,
  ) catch :out_of_time {
    none
  }

  expect Clock.monotonic() == deadline and not Engine.is_frozen and not Engine.is_running
  recording
}

test "a run stops at its deadline, whatever it's doing, and keeps what it has played" {
  // The buffer takes 5 ms to fill.
  ms = each(0..=90)
  recording = recorded_for(ms * 1ms, Habits {}, pausing("2x10ms/5ms"), period: each(1ms, 7ms))
  expect Engine.starts == min(ms, 1)
  expect recording?.is_cut_short == if ms >= 5 { true } else { none }
  expect recording?.playback.buffer.asked() == Size.of(ms - 5)
}

test "a pause that the deadline ends counts for as long as it lasted" {
  playback = recorded_for(45ms, Habits {}, pausing("1h"))?.playback else panic("it had begun")
  expect playback.pauses.map(pause => (pause.start, pause.end)) == [(10ms, 40ms)]
  expect playback.buffer.silent == 10
}

test "the wait for a freeze ends at the deadline too, but is long enough to confirm one" {
  _ = recorded_for(515ms, Habits {}, pausing("1h"))
  _ = recorded_for(16ms, Habits {}, pausing("1h"))
  expect Engine.freeze.calls.map(call => call.args.patience) == [500ms, 100ms]
}

test "an undisturbed run stops reading on at the deadline" {
  script = Script { ..undisturbed, extra_frames: 5000 }
  expect recorded_for(250ms, Habits {}, script)?.is_cut_short == true
}

type Short = Int where 1 <= it <= 40
type Speed = Int where 1 <= it <= 9

test "whatever the engine does, every frame that's read is played, buffered or on its way" (
  bytes_per_ms: Speed,
  on_resume: synth.Reaction,
  count: Speed,
  length: Short,
  gap: Short,
) {
  script = pausing("{count}x{length}ms/{gap}ms")
  playback = recorded(Habits { bytes_per_ms, on_resume }, script).playback
  Playback { buffer, unaided, set_aside, samples, .. } = playback
  expect Engine.bytes_read / 2 == unaided.played + unaided.buffered + set_aside
  expect 0 <= Engine.bytes_read / 2 - (buffer.played + buffer.buffered) <= set_aside
  if on_resume is not :skips_a_frame {
    expect samples == List.filled_by(Engine.bytes_read, at => u8(at % 251))
  }

  expect buffer.needed() >= length
  expect not Engine.is_frozen and not Engine.is_running
}
