import ./engine { Engine }
import ./simulated { results_of }
import ./synth { Habits, synth }

with Engine = synth()

test "a pipe is advised just if writes are small and the buffer ran dry, or would have" {
  write_bytes: Size = each(1, 2)
  (pattern, ran_short) = each(("5ms", false), ("30ms", true), ("2x12ms/1ms", true))
  found = results_of(Habits { bytes_per_ms: 4, write_bytes }, [pattern])
  expect may_need_a_pipe(synth.setup, found) == (write_bytes == 1 and ran_short)
}

test "each warning that applies is given, in order" {
  found = results_of(Habits { bytes_per_ms: 1, write_bytes: 1, good_starts: 2 }, ["5ms"])
  untried: Text = "couldn't try 5ms: the engine didn't start: no such file"
  dropout: Text = "an undisturbed run had a DROPOUT"
  expect about(synth.setup, found, :socket, is_brief: true).map(line => "{line}")
    == [untried, dropout, dropout, "{slow_engine}", "{small_writes}"]
  expect about(synth.setup, found, :pipe, is_brief: false).map(line => "{line}")
    == [untried, "{slow_engine}"]
}
