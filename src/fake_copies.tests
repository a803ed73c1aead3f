// Mirrors in memory, which hold one file.
import uuid { Uuid }
import ./mirrors { Copies, Mirror }

pub const file = Uuid { high: 1, low: 2 }

pub fn three_mirrors() -> List<Mirror> { [Mirror("a"), Mirror("b"), Mirror("c")] }

pub shared type FakeCopies {
  pub by_mirror: Map<Text, List<u8>> = Map(),
  pub hung: Set<Text> = Set(),
}

pub FakeCopies is Copies {
  fn read(self, mirror: Mirror, _file: Uuid, offset: Size, size: Size) -> Copies.read {
    if @hung.has(mirror.name) { return :ok(:hung) }
    bytes = @by_mirror.get(mirror.name) else return :ok(:unreadable)
    :ok(:bytes(copy bytes[min(offset, bytes.size)..].first_items(size)))
  }
}
