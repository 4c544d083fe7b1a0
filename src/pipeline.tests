test "declarations belong to the stage above them" {
  text = """
    # Counts the visits.
    allowance 1.5K  # plenty

    stage cat a 'b c' # both
      input a 'b c'
      input d  # a folder
    stage\tgrep "$WORD"
    env WORD LC_ALL
    """
  expect parse(text) == Pipeline {
    stages: [
      Stage { command: "cat a 'b c' # both", inputs: ["a", "b c", "d"] },
      Stage { command: `grep "$WORD"`, variables: ["WORD", "LC_ALL"] },
    ],
    allowance: 1536,
  }
}

test "each mistake is reported with its line" {
  expect parse("") fails Invalid.no_stages
  expect parse("stage a\nsort") fails Invalid.line(2, :unknown_keyword)
  expect parse("stage ") fails Invalid.line(1, :nothing_follows)
  expect parse("stage # later") fails Invalid.line(1, :nothing_follows)
  expect parse("stage a\ninput # later") fails Invalid.line(2, :nothing_follows)
  expect parse("input a\nstage a") fails Invalid.line(1, :before_stage)
  expect parse("env A\nstage a") fails Invalid.line(1, :before_stage)
  expect parse("stage a\ninput 'b") fails Invalid.line(2, :open_quote)
  expect parse("stage a\ninput ''") fails Invalid.line(2, :empty_name)
  expect parse("stage a\nenv $A") fails Invalid.line(2, :bad_variable)
  expect parse("allowance -1") fails Invalid.line(1, :bad_size)
  expect parse("allowance 1000000P") fails Invalid.line(1, :bad_size)
  expect parse("allowance 1\nallowance 2") fails Invalid.line(2, :repeated)
  expect parse("stage a\u{0}") fails Invalid.line(1, :has_nul)
}

test "no text makes the parser panic" (rest: Text) {
  keyword = each("", "stage ", "input ", "env ", "allowance ")
  _ = parse("stage a\n{keyword}{rest}") catch _ { return }
}
