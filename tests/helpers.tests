import ../tinyfs { File, Volume }

// Bytes that differ from block to block, and from seed to seed.
pub fn pattern(size: Size, seed: Int = 0) -> List<u8> {
  List.filled_by(size, i => u8.wrap(i * 7 + i / 256 + seed * 31))
}

pub fn read_rest<n, m>(edit volume: Volume<n, m>, file: File) -> List<u8> {
  var contents = List<u8>(), piece = [u8(0); 100]
  loop {
    size = volume.read(file, edit piece)
    contents.extend(piece[..size])
    if size < piece.size { return contents }
  }
}

pub fn load<n, m>(edit volume: Volume<n, m>, path: Str) -> List<u8> {
  file = volume.open(path, :read)
  contents = read_rest(edit volume, file)
  volume.close(file)
  contents
}
