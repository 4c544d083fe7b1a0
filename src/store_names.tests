test "each kind of file has the name that today's stores use, and is known by it" {
  key = recipe.digest_of("a")
  named: List<(Kind, Text)> = [
    (:part, "part"),
    (:stream, "stream"),
    (:hint(:measured(Measure { file_size: 600, saves: 1.5s })), "600.1500000.measured"),
    (:hint(:missed), "missed"),
    (:hint(:refused), "refused"),
  ]

  for (kind, extension) in named {
    name = name_of(key, kind)
    expect name == "{key}.repipe.{extension}"
    expect parse(name) is some((found_key, found_kind)) and found_key == key and found_kind == kind
    expect is_stream(name) == (kind is :stream)
  }
}

test "a name that only looks like one of repipe's isn't" {
  key = recipe.digest_of("a")
  for ending in ["part", "repipe.", "repipe.tmp", "repipe.1.measured", "repipe.-1.2.measured"] {
    expect not is_own_name("{key}.{ending}")
  }

  expect not is_own_name("{key[1..]}.repipe.part") and not is_own_name("{key}0.repipe.part")
}
