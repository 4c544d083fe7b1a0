// The pipeline file, which has one keyword on each line:
//
//     allowance 500M
//     stage gzip -dc access.log.gz
//       input access.log.gz
//     stage grep "$PATTERN"
//       env PATTERN
//       ok 1
//       probe grep --version
//       expires 12h
import settings
import shlex
import system

// An exit code that may count as a success. A shell uses the higher ones for its own trouble and
// for signals.
pub type OkCode = u8 where it <= 125

// A shell command, with the files, environment variables and probes that it's declared to depend
// on. `lifetime` is how long its output may be reused for, and `ok_codes` are the exit codes
// that it may succeed with, besides 0.
pub data Stage {
  command: Text,
  inputs: List<Text> = [],
  variables: List<Text> = [],
  probes: List<Text> = [],
  lifetime: Duration? = none,
  ok_codes: List<OkCode> = [],
}

pub data Pipeline { stages: List<Stage>, allowance: Size? = none } where stages.size > 0

// The last stage always runs, and its output is never saved, so only these have recipes.
pub fn Pipeline.all_but_last(self) -> [Stage] { @stages[..@stages.size - 1] }

pub table Mistake | message: Str {
  unknown_keyword | "expected stage, input, env, probe, expires, ok or allowance"
  nothing_follows | "something has to follow the keyword"
  before_stage    | "this has to come after the stage that it's for"
  open_quote      | "a quote isn't closed"
  empty_name      | "a file's name can't be empty"
  bad_variable    | "expected the names of variables, without $ or ="
  bad_size        | "expected a size, such as 500M or 2G"
  repeated        | "the allowance is given twice"
  bad_duration    | "expected a whole number and then s, m, h or d, such as 12h"
  expires_twice   | "the stage already has an expires"
  bad_code        | "expected exit codes from 0 to 125"
  has_nul         | "there's a NUL character"
}

pub type Invalid = line(number: Int, mistake: Mistake) | no_stages

pub Invalid is Shown {
  fn text(self) -> LogLine {
    match self {
      :line(number, mistake) => "line {number}: {system.unquoted_line(mistake.message)}"
      :no_stages => "there are no stages"
    }
  }
}

// Reads a size such as 4096, 500M or 1.5G. The units are powers of 1,024.
pub fn parse_size(text: Str) -> Size? { Size.of(try settings.SizeBase.binary.parse_size(text)) }

table TimeUnit | length: Duration {
  s            | 1s
  m            | 1m
  h            | 1h
  d            | 24h
}

// The number may have any length, since a Duration stops growing at some 36,000 years.
fn parse_duration(text: Str) -> Duration? {
  digits = text[..try text.bytes.find_where(b => not b.is_digit())]
  unit = try TimeUnit.from_name(text[digits.size..])
  if digits.is_empty() { return none }
  var total = 0s
  for digit in digits.bytes { total = total * 10 + unit.length * Int(digit - '0') }
  total
}

fn parse_code(text: Str) -> OkCode? { OkCode.of(try text.parse_digits(10)) }

pub fn parse(text: Str) -> Pipeline {
  var stages = List<Stage>(), allowance: Size? = none
  for index, line in text.lines() {
    parse_line(line, edit stages, edit allowance) catch mistake {
      fail Invalid.line(index + 1, mistake)
    }
  }

  if stages.is_empty() { fail Invalid.no_stages }
  Pipeline { stages, allowance }
}

const blank = ascii_set(" \t")

fn parse_line(line: Str, edit stages: List<Stage>, edit allowance: Size?) {
  if line.has(0) { fail Mistake.has_nul }
  content = line.trim_start()
  if content.is_empty() or content.starts_with("#") { return }

  keyword_end = content.find_in(blank) else content.size
  rest = content[keyword_end..].trim_start()
  match content[..keyword_end] {
    "stage" => stages.push(Stage { command: command_of(rest) })
    "input" => {
      names = words_of(rest)
      if names.any(name => name.is_empty()) { fail Mistake.empty_name }
      edit stage = stages.last() else fail Mistake.before_stage
      stage.inputs.append(names)
    }
    "env" => {
      names = words_of(rest)
      if not names.all(name => is_variable_name(name)) { fail Mistake.bad_variable }
      edit stage = stages.last() else fail Mistake.before_stage
      stage.variables.append(names)
    }
    "probe" => {
      command = command_of(rest)
      edit stage = stages.last() else fail Mistake.before_stage
      stage.probes.push(command)
    }
    "expires" => {
      lifetime = parse_duration(words_of(rest).join(" ")) else fail Mistake.bad_duration
      edit stage = stages.last() else fail Mistake.before_stage
      if stage.lifetime is not none { fail Mistake.expires_twice }
      stage.lifetime = lifetime
    }
    "ok" => {
      codes = words_of(rest).map(word => parse_code(word) else fail Mistake.bad_code)
      edit stage = stages.last() else fail Mistake.before_stage
      for code in codes { stage.ok_codes.push_unique(code) }
    }
    "allowance" => {
      if allowance is not none { fail Mistake.repeated }
      allowance = parse_size(words_of(rest).join(" ")) else fail Mistake.bad_size
    }
    else => fail Mistake.unknown_keyword
  }
}

fn command_of(text: Str) -> Text {
  if text.is_empty() or text.starts_with("#") { fail Mistake.nothing_follows }
  text
}

fn words_of(text: Str) -> List<Text> {
  words = shlex.split(text, skip_comments: true) else fail Mistake.open_quote
  if words.is_empty() { fail Mistake.nothing_follows }
  words
}

fn is_variable_name(name: Str) -> Bool {
  not name.is_empty() and name.bytes.all(b => b.is_letter() or b.is_digit() or b == '_')
}
