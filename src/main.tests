// These run the real main on a simulated machine, whose children can't be frozen. So they cover
// the command line, and the scripts in test/ cover the rest.
import server/scenarios { CommandResult, run_command }

fn expect_refusal(arguments: Str, message: Str) {
  scenarios.run(main, autostart: false, () => {
    result = run_command(arguments)
    expect result.exit_code == 2 and result.stdout == ""
    expect result.stderr.contains(message)
  })
}

test "a command line that makes no sense is refused" with scenarios {
  (arguments, message) = each(
    ("", "ENGINE"),
    ("--rate 0 synth", "--rate"),
    ("--channels 0 synth", "--channels"),
    ("--format s12 synth", "--format"),
    ("--pause 5x20ms synth", "COUNTxLENGTH/GAP"),
    ("--repeat 0 synth", "--repeat"),
    ("--repeat 101 synth", "--repeat"),
    ("--repeat 100 --lead 86398s --watch 1s -p 500ms synth", "over 24h"),
    ("--find gap synth", "--find"),
    ("--step 1ms synth", "--step needs --find"),
    ("--brief --repeat 2 synth", "--brief needs --find"),
    ("--find buffer synth", "needs a --pause"),
    ("--find pause --step 0s synth", "from 100us to 24h"),
    ("--find pause --step 101ms synth", `"100ms" has no pause to try`),
    ("--find pause -p 5ms -p 2x900us/1s synth", "has no pause to try"),
    ("--find buffer --step 101ms -p 1s synth", `"1s" has no buffer to try`),
    ("--find buffer --step 10ms --period 10ms -b 19ms -p 1s synth", "has no buffer to try"),
    ("--find pause --step 100us -p 9223372036854775807x9000000h/1h synth", "over 24h"),
    ("--watch 0s synth", "from 100us to 24h"),
    ("--limit 0s -p 20ms synth", "from 100us to 24h"),
    ("--limit 99us synth", "from 100us to 24h"),
    ("--limit 86401s synth", "from 100us to 24h"),
    ("--buffer 1ms synth", "more frames than one --period"),
    ("--rate 5 synth", "more frames than one --period"),
    ("--pause 9223372036854775807x1h/1h synth", "over 24h"),
  )

  expect_refusal(arguments, message)
}

test "the help says how long the watch is" with scenarios {
  scenarios.run(main, autostart: false, () => {
    expect run_command("--help").stdout.contains("1s more than the buffer and the link hold")
  })
}

test "the help has the options for repeats, searches and the limit" with scenarios {
  option = each("--repeat N", "--find WHAT", "--step TIME", "--brief", "--limit TIME")
  scenarios.run(main, autostart: false, () => {
    expect run_command("--help").stdout.contains(option)
  })
}
