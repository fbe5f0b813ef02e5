import sim
import tasks
import ./synth { Habits, synth }

with Engine = synth()

const setup = Setup { format: synth.format, buffer: 20ms, period: 1ms, startup: 50ms }
const undisturbed = Script { length: 200ms, max_frames: 1000 }

fn recorded(habits: Habits, script: Script = undisturbed) -> Recording {
  sim.set_max_delay(0ms)
  Engine.habits = habits
  record(setup, script)
}

test "a fast engine is read at the rate of playback" {
  playback = recorded(Habits {}).playback
  buffer = playback.buffer
  expect (buffer.received, buffer.played, buffer.buffered, buffer.silent) == (220, 200, 20, 0)
  expect playback.samples.size == 440 and not playback.is_closed and playback.longest_stall == 0s
  expect not Engine.is_running
}

test "a slow engine runs the buffer dry, though it writes half a frame at a time" {
  buffer = recorded(Habits { bytes_per_ms: 1 }).playback.buffer
  expect buffer.received == 120 and buffer.asked() == 200
  expect buffer.dropouts().size > 0
}

test "playback doesn't begin until the buffer is full" {
  expect recorded(Habits { silent_for: 45ms, bytes_per_ms: 2 }).playback.buffer.silent == 0
}

test "a run reads no more than its limit" {
  playback = recorded(Habits {}, Script { ..undisturbed, max_frames: 70 }).playback
  expect playback.buffer.received == 70 and Engine.bytes_read == 140
}

test "the end of the output ends the run, and isn't a dropout" {
  Recording { playback, ending, .. } = recorded(Habits { total_bytes: 101 })
  expect playback.is_closed and ending == :exited(7)
  expect playback.buffer.received == 50 and playback.buffer.silent == 0
}

test "an engine that never fills the buffer is stopped" {
  expect recorded(Habits { silent_for: 1h }) fails :too_slow_to_start
  expect not Engine.is_running
  expect recorded(Habits { total_bytes: 39 }) fails :ended_unheard(:exited(7))
}

test "a run that's canceled stops the engine" {
  time = each(2ms, 100ms)
  expect tasks.limit_waits(time, () => recorded(Habits {})) fails :interrupted
  expect Engine.starts == 1 and not Engine.is_running
}
