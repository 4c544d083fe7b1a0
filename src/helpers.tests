import ./stream_file { Reader }

pub fn contents_of(take stream: Reader) -> List<u8> {
  var contents = List<u8>()
  while stream.next() is some(block) { contents.append(block) }
  contents
}
