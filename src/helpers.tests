import ./recipe { Recipe, Step }
import ./stream_file { Reader }

// Each word is a stage's command.
pub fn recipe_of(commands: Str) -> Recipe {
  Recipe { folder: "/work", steps: commands.words().map(command => Step { command }) }
}

pub fn contents_of(take stream: Reader) -> List<u8> {
  var contents = List<u8>()
  while stream.next() is some(block) { contents.append(block) }
  contents
}
