import ./helpers { recipe_of }
import ./recipe { Input }

test "the latest stream before an edit is chosen" {
  saved = ["a b c", "a", "a b", "x b c d"].map(commands => recipe_of(commands))
  expect latest_valid(saved, recipe_of("a b c d")) == 0
  expect latest_valid(saved, recipe_of("a b X d")) == 2
  expect latest_valid(saved, recipe_of("a X c")) == 1
  expect latest_valid(saved, recipe_of("X b c")) is none
  expect latest_valid(saved, recipe_of("a b")) == 2
  expect latest_valid(saved, recipe_of("")) is none
  expect latest_valid([recipe_of("")], recipe_of("a")) is none
}

test "another folder, or an earlier stage's input, makes another stream" {
  saved = recipe_of("a b")
  expect not is_valid(saved, Recipe { ..saved, folder: "/elsewhere" })
  var wanted = recipe_of("a b")
  wanted.steps[0].inputs.push(Input { kind: :file, name: "data", digest: "1" })
  expect not is_valid(saved, wanted)
}
