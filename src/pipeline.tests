test "declarations belong to the stage above them" {
  text = """
    # Counts the visits.
    allowance 1.5K  # plenty

    stage cat a 'b c' # both
      input a 'b c'
      input d  # a folder
      probe git rev-parse 'HEAD' # as it is
      probe date
    stage\tgrep "$WORD"
    env WORD LC_ALL
    expires 90m  # often enough
    """
  expect parse(text) == Pipeline {
    stages: [
      Stage {
        command: "cat a 'b c' # both",
        inputs: ["a", "b c", "d"],
        probes: ["git rev-parse 'HEAD' # as it is", "date"],
      },
      Stage { command: `grep "$WORD"`, variables: ["WORD", "LC_ALL"], lifetime: 90m },
    ],
    allowance: 1536,
  }
}

test "each mistake is reported with its line" {
  expect parse("") fails Invalid.no_stages
  expect parse("stage a\nsort") fails Invalid.line(2, :unknown_keyword)
  expect parse("stage ") fails Invalid.line(1, :nothing_follows)
  expect parse("stage # later") fails Invalid.line(1, :nothing_follows)
  expect parse("stage a\ninput # later") fails Invalid.line(2, :nothing_follows)
  expect parse("input a\nstage a") fails Invalid.line(1, :before_stage)
  expect parse("env A\nstage a") fails Invalid.line(1, :before_stage)
  expect parse("stage a\ninput 'b") fails Invalid.line(2, :open_quote)
  expect parse("stage a\ninput ''") fails Invalid.line(2, :empty_name)
  expect parse("stage a\nenv $A") fails Invalid.line(2, :bad_variable)
  expect parse("allowance -1") fails Invalid.line(1, :bad_size)
  expect parse("allowance 1000000P") fails Invalid.line(1, :bad_size)
  expect parse("allowance 1\nallowance 2") fails Invalid.line(2, :repeated)
  expect parse("probe a\nstage a") fails Invalid.line(1, :before_stage)
  expect parse("stage a\nprobe # later") fails Invalid.line(2, :nothing_follows)
  expect parse("expires 1h\nstage a") fails Invalid.line(1, :before_stage)
  expect parse("stage a\nexpires") fails Invalid.line(2, :nothing_follows)
  expect parse("stage a\nexpires 1h\nexpires 1h") fails Invalid.line(3, :expires_twice)
  expect parse("ok 1\nstage a") fails Invalid.line(1, :before_stage)
  expect parse("stage a\nok") fails Invalid.line(2, :nothing_follows)
  expect parse("stage a\nok # later") fails Invalid.line(2, :nothing_follows)
  expect parse("stage a\u{0}") fails Invalid.line(1, :has_nul)
}

test "a duration is a whole number of any size, and one of four units" (count: u32) {
  (unit, seconds) = each(("s", 1), ("m", 60), ("h", 3600), ("d", 86_400))
  expect parse_duration("{count}{unit}") == Duration.from_seconds(count * seconds)
  expect parse_duration("00{unit}") == 0s
  expect parse_duration("{"9".repeat(40)}{unit}") == Duration.from_seconds(Int.max_value())
}

test "any other duration is refused" {
  text =
    each("5", "s", "1.5h", "-1s", "+1s", "1 h", "1H", "1ms", "1w", "1h30m", "1h 1h", "1_0s", "٣s")
  expect parse("stage a\nexpires {text}") fails Invalid.line(2, :bad_duration)
}

test "a stage's ok lines add up, and are its own" {
  stages = parse("stage a\nok 7 0 7  # none found\nok 125 007\nstage b\nstage c\nok\t1").stages
  expect stages.map(stage => stage.ok_codes) == [[7, 0, 125], [], [1]]
}

test "a code is a whole number from 0 to 125" {
  for number in -300..=300 {
    expect parse_code("{number}").map(code => Int(code))
      == if 0 <= number <= 125 { some(number) } else { none }
  }

  text = each("126", "257", "-1", "-0", "+1", "1,2", "1-3", "1.0", "0x1", "1_0", "one", "''", "٣")
  expect parse("stage a\nok 1 {text}") fails Invalid.line(2, :bad_code)
  expect parse("stage a\nok 18446744073709551617") fails Invalid.line(2, :bad_code)
}

test "no text makes the parser panic" (rest: Text) {
  keyword = each("", "stage ", "input ", "env ", "probe ", "expires ", "ok ", "allowance ")
  _ = parse("stage a\n{keyword}{rest}") catch _ { return }
}
