// How `play` splits a script into lines.
import server/scenarios { CommandResult, run_command, start_command }
import ../main { refusal, with_command }
import ../script

table LineEnd | text: Str {
  lf          | "\n"
  cr_lf       | "\r\n"
  cr          | "\r"
}

table SampleLine | text: Str {
  empty          | ""
  blank          | " \t"
  comment        | "# garment 1"
  event          | "garment 1"
  commented      | "undo 1 # déjà vu"
}

// The last line has no end. Two of these stop the script, so that its line number is printed.
table LastLine | text: Str {
  empty        | ""
  event        | "read 1 at 1"
  unreadable   | "garment"
  impossible   | "boot 1"
}

fn play_slowly(input: [u8]) -> CommandResult {
  player = start_command("play")
  for byte in input {
    player.type_bytes([byte])
    scenarios.wait(10ms)
  }

  player.close_input()
  exit_code = player.wait_for_exit(1s) else panic("play ends with its input")
  CommandResult { exit_code, stdout: player.stdout(), stderr: player.stderr() }
}

test "a bare CR ends a line and its comment" with scenarios {
  expected = """
    boot 1               # saving epoch 1
    save 1               # running, and sends report 1
    garment 1            # counted
    garment 1            # counted

    press  epoch  pressed  lost  shows
        1      1        2     0      2

    Garments: 2 pressed, 0 lost in crashes.
    Every press shows 2.
    """
  input = "# morning\rboot 1\rsave 1 # ready\r\rgarment 1 # shirt\rgarment 1\r"
  with_command(() => {
    expect run_command("play --presses 1", input: input) == CommandResult { stdout: "{expected}\n" }
  })
}

test "a file may mix its line ends" with scenarios {
  expected = """
    boot 1               # saving epoch 1
    save 1               # running, and sends report 1
    garment 1            # counted
    garment 1            # counted
    garment 1            # counted
    undo 1               # taken back
    read 1 at 1          # 2 (2), open

    press  epoch  pressed  lost  shows
        1      1        2     0      2

    Garments: 2 pressed, 0 lost in crashes.
    Every press shows 2.
    """
  input =
    "boot 1\r\nsave 1\ngarment 1 # shirt\rgarment 1 # coat\r\ngarment 1\rundo 1\n\rread 1 at 1"
  with_command(() => {
    scenarios.write_file("morning.txt", input)
    expect run_command("play morning.txt --presses 1") == CommandResult { stdout: "{expected}\n" }
  })
}

test "a CR LF counts as one line end, and a CR doesn't separate words" with scenarios {
  stdout =
    "boot 1               # saving epoch 1\nsave 1               # running, and sends report 1\n"
  with_command(() => {
    expect run_command("play --presses 1", input: "boot 1\r\n# waiting\r\rsave 1\r\ngarment\r1\n")
      == CommandResult { ..refusal("line 5: {script.NotAnEvent {}}"), stdout }
  })
}

test "any mixture of line ends plays as LFs do, from a file, a pipe or a byte at a time" (
  lines: List<(SampleLine, LineEnd)>,
  last: LastLine,
  has_byte_order_mark: Bool,
) with scenarios {
  var plain = "boot 1\nsave 1\n"
  var mixed = if has_byte_order_mark { "\u{feff}{plain}" } else { copy plain }
  for (line, end) in lines {
    plain.add("{line.text}\n")
    mixed.add(line.text)

    // An LF straight after a CR would make one line end with it.
    mixed.add(if end is :lf and mixed.ends_with("\r") { "\r\n" } else { end.text })
  }

  plain.add(last.text)
  mixed.add(last.text)
  with_command(() => {
    expected = run_command("play", input: plain)
    expect run_command("play", input: mixed) == expected
    scenarios.write_file("script", mixed)
    expect run_command("play script") == expected
    expect play_slowly(mixed) == expected
  })
}

test "a line is played as soon as it ends" with scenarios {
  end = each(LineEnd.all)
  with_command(() => {
    player = start_command("play")
    player.type_text("boot 1{end.text}")
    expect scenarios.becomes_true(1s, () => player.stdout().ends_with("# saving epoch 1\n"))
  })
}
