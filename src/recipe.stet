// A recipe is everything that's known to be behind a stream. Equal recipes make the same stream.
import bytes { Bytes }
import codec
import sha256
import ./pipeline { Stage }

// A SHA-256 hash, in hex.
pub type Digest = Text

pub type InputKind = file | variable | probe

// A declared file, folder or variable and a hash of what it held, or a probe's command and a hash
// of what it printed.
pub data Input { kind: InputKind, name: Text, digest: Digest }

// What one of a stage's probes printed.
pub data Reading { stage: Size, command: Text, digest: Digest }

pub data Step { command: Text, inputs: List<Input> = [] }

// `folder` is where the commands ran, and `steps` has one for each stage up to the stream's own.
pub data Recipe { folder: Text, steps: List<Step> }

pub Recipe is Bytes { is_saved = true }

pub spec fn has_input(inputs: [Input], kind: InputKind, name: Str) -> Bool {
  any input in inputs { input.kind == kind and input.name == name }
}

// Whether there's an input for each of these names, and for no other.
pub spec fn has_just(inputs: [Input], files: [Text], variables: [Text]) -> Bool {
  every name: Text {
    has_input(inputs, :file, name) == files.has(name)
      and has_input(inputs, :variable, name) == variables.has(name)
  }
}

pub spec fn is_step_for(step: Step, stage: Stage) -> Bool {
  step.command == stage.command and has_just(step.inputs, stage.inputs, stage.variables)
}

// Whether the recipe's steps are those of the first of these stages.
pub spec fn begins(recipe: Recipe, stages: [Stage]) -> Bool {
  recipe.steps.size <= stages.size
    and every i in 0..recipe.steps.size { is_step_for(recipe.steps[i], stages[i]) }
}

pub spec fn was_read(readings: [Reading], stage: Int, command: Str) -> Bool {
  any reading in readings { reading.stage == stage and reading.command == command }
}

// Whether each step has an input for each of its stage's probes, and for no other.
pub spec fn has_probes(recipe: Recipe, stages: [Stage]) -> Bool {
  recipe.steps.size <= stages.size and every i, step in recipe.steps {
    every command: Text {
      has_input(step.inputs, :probe, command) == stages[i].probes.has(command)
    }
  }
}

pub fn digest_of(contents: [u8]) -> Digest { codec.hex(sha256.sha256(contents)) }

pub fn is_digest(text: Str) -> Bool {
  text.size == 64 and text.bytes.all(b => b is '0'..='9' | 'a'..='f')
}

// Names the stream, in the store.
pub fn Recipe.key(self) -> Digest { digest_of(bytes.encode(self)) }

// Returns the recipe of the stream that comes out of the stage at `index`.
pub fn Recipe.through(self, index: Size) -> Recipe {
  require index < @steps.size

  Recipe { folder: @folder, steps: @steps[..index + 1] }
}

test "a change to any part of a recipe changes its key" {
  input = Input { kind: :file, name: "a", digest: "1" }
  variations: List<List<Step>> = [
    [Step { command: "ab" }],
    [Step { command: "a" }, Step { command: "b" }],
    [Step { command: "b" }, Step { command: "a" }],
    [Step { command: "ab", inputs: [input] }],
    [Step { command: "ab", inputs: [Input { ..input, kind: :variable }] }],
    [Step { command: "ab", inputs: [Input { ..input, kind: :probe }] }],
    [Step { command: "ab", inputs: [Input { ..input, name: "b" }] }],
    [Step { command: "ab", inputs: [Input { ..input, digest: "2" }] }],
  ]
  var keys = Set<Text>()
  for steps in variations {
    expect keys.add(Recipe { folder: "/a", steps }.key())
    expect keys.add(Recipe { folder: "/b", steps }.key())
  }
}
