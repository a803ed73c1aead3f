// A file is checked in blocks, each with a SHA-256 checksum that's taken as the file arrives.
import bytes { Bytes }
import sha256 { Sha256, sha256_of }

// The saved checksums depend on this, so changing it takes a migration.
pub const block_size = 65_536

pub const max_file_size = 1 << 30

pub type FileSize = Int where 0 <= it <= max_file_size
pub type Checksum = [u8; 32]

// All that's needed to tell whether a copy of a file is right. Only the last block may be short.
pub type Manifest { pub readonly size: FileSize, pub readonly checksums: List<Checksum> }
  where checksums.size == size.ceil_div(block_size)

pub Manifest is Bytes

pub fn Manifest.block_count(self) -> Size { @checksums.size }

pub fn Manifest.size_of(self, index: Size) -> Size {
  require index < @block_count()
  claim 0 < result <= block_size
  claim index * block_size + result == min((index + 1) * block_size, @size)

  min(block_size, @size - index * block_size)
}

// What it means for some bytes to be that block of the file.
pub spec fn passes(manifest: Manifest, index: Int, bytes: [u8]) -> Bool {
  0 <= index < manifest.checksums.size
    and index * block_size + bytes.size == min((index + 1) * block_size, manifest.size)
    and sha256.sha256(bytes) == manifest.checksums[index]
}

// A block that has passed its checksum. Only `Manifest.verify` makes one.
pub type GoodBlock { pub readonly index: Size, pub readonly bytes: List<u8> }

pub fn GoodBlock.offset(self) -> Size { @index * block_size }

pub fn Manifest.verify(self, index: Size, take bytes: List<u8>) -> GoodBlock? {
  require index < @block_count()
  claim (result is not none) == passes(self, index, bytes)
  claim if result is some(good) { good.index == index and good.bytes == bytes }

  if bytes.size != @size_of(index) or sha256.sha256(bytes) != @checksums[index] { return none }
  GoodBlock { index, bytes }
}

// Whether this is the manifest of those bytes: it has their size, and each of their blocks passes.
pub spec fn describes(manifest: Manifest, contents: [u8]) -> Bool {
  manifest.size == contents.size and every index in 0..manifest.checksums.size {
    passes(manifest, index, block_of(contents, index))
  }
}

spec fn block_of(contents: [u8], index: Int) -> [u8] {
  start = (index * block_size).clamp(0, contents.size)
  contents[start..min(start + block_size, contents.size)]
}

// Makes a file's manifest from its bytes, which may come in chunks of any size.
pub type ManifestBuilder {
  pub readonly size: FileSize = 0,
  checksums: List<Checksum> = [],
  open_block: Sha256 = Sha256.new(),
  pub readonly contents: ProofOnly<List<u8>> = proof_only([]),
}
  claim @size == @contents.size and @checksums.size == @size / block_size
  claim every index, checksum in @checksums { checksum == sha256_of(block_of(@contents, index)) }
  claim @open_block.has_input(block_of(@contents, @checksums.size))

pub fn ManifestBuilder.new() -> ManifestBuilder {
  claim result.contents.is_empty()

  ManifestBuilder {}
}

pub fn ManifestBuilder.add(edit self, chunk: [u8]) {
  require @size + chunk.size <= max_file_size
  claim @contents == old @contents + chunk

  var rest = chunk
  while not rest.is_empty() {
    piece = rest.first_items(block_size - @size % block_size)
    @add_within_block(piece)
    rest = rest[piece.size..]
  }
}

fn ManifestBuilder.add_within_block(edit self, piece: [u8]) {
  require @size + piece.size <= max_file_size
  require 0 < piece.size <= block_size - @size % block_size
  claim @contents == old @contents + piece

  @open_block.add(piece)
  @size += piece.size
  @contents = proof_only(@contents + piece)

  if @size % block_size == 0 {
    @checksums.push(replace(edit @open_block, Sha256.new()).digest())
  }
}

pub fn ManifestBuilder.finish(self) -> Manifest {
  claim describes(result, @contents)

  var checksums = copy @checksums
  if @size % block_size != 0 { checksums.push(@open_block.digest()) }
  Manifest { size: @size, checksums }
}
