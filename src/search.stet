// Looking through the mirrors for a good copy of one block. Downloads and sweeps both read this
// way.
import uuid { Uuid }
import ./blocks { block_size, GoodBlock, Manifest, passes }
import ./mirrors { Copies, Mirror }

pub type Outcome =
  | good(GoodBlock)
  | lost                // Every mirror's copy of the block has failed.
  | over_budget         // The next read would cost more than is left.
  | hung(mirror: Text)  // That mirror has failed, and the caller may go on with the others.
  | interrupted

pub spec fn bytes_read() -> Int { Copies.read.calls.sum(call => call.args.size) }

// Tries the mirrors in order, and adds to `failed` the name of each whose copy is bad. It skips
// those that are there already, so a search that was cut short can go on later. Every read is paid
// for from `budget` before it's made, whether or not it works.
pub fn find_block(
  order: [Mirror],
  file: Uuid,
  manifest: Manifest,
  index: Size,
  edit failed: List<Text>,
  edit budget: Size,
) -> Outcome {
  require index < manifest.block_count()
  claim bytes_read() == old budget - budget
  claim if result is :good(block) {
    block.index == index and passes(manifest, index, block.bytes)
  }

  claim if result is :over_budget { budget < manifest.size_of(index) }
  claim if result is :over_budget and old budget >= block_size { failed.size > old failed.size }

  claim if result is :interrupted { was_interrupted() }
  claim if result is :hung(name) { failed.has(name) and not (old failed).has(name) }

  // A block is only given up once every copy has failed, and a good copy is never passed over.
  claim if result is :lost {
    every mirror in order { failed.has(mirror.name) }
  }

  claim every name in failed {
    (old failed).has(name) or was_read_bad(name, file, manifest, index)
  }

  claim every Copies.read returned answer {
    if answer is :ok(:bytes(bytes)) and passes(manifest, index, bytes) { result is :good(_) }
  }

  // The good block came from the first mirror that hasn't failed.
  claim if result is :good(_) {
    order.first_where(mirror => not failed.has(mirror.name)) is some(source)
      and was_read_good(source.name, file, manifest, index)
  }

  // No failure is forgotten, and no other block is read.
  claim every name in old failed { failed.has(name) }
  claim every Copies.read(mirror, id, offset, _) returned answer {
    id == file
      and offset == index * block_size
      and (failed.has(mirror.name) or not is_bad(answer, manifest, index))
  }

  size = manifest.size_of(index)
  for mirror in order {
    if failed.has(mirror.name) { continue }
    if budget < size { return :over_budget }
    budget -= size
    match take Copies.read(mirror, file, index * block_size, size) {
      :ok(:bytes(bytes)) => if manifest.verify(index, bytes) is some(block) { return :good(block) }
      :ok(:unreadable) => {}
      :ok(:hung) => {
        failed.push(mirror.name)
        return :hung(mirror.name)
      }
      :ok(:not_now) | :timed_out | :canceled | :malformed => return :interrupted
    }

    failed.push(mirror.name)
  }

  :lost
}

// A read ended without showing anything about its copy.
pub spec fn was_interrupted() -> Bool {
  any Copies.read returned answer { answer is not :ok(:bytes(_) | :unreadable | :hung) }
}

// Whether an answer shows that a copy of that block is bad. An interrupted read shows nothing.
pub spec fn is_bad(answer: Copies.read, manifest: Manifest, index: Int) -> Bool {
  answer is :ok(:unreadable | :hung)
    or (answer is :ok(:bytes(bytes)) and not passes(manifest, index, bytes))
}

// The whole of that block was asked of the mirror with that name, and what came back didn't pass.
pub spec fn was_read_bad(name: Str, file: Uuid, manifest: Manifest, index: Size) -> Bool {
  any Copies.read(mirror, id, offset, size) returned answer {
    mirror.name == name
      and id == file
      and offset == index * block_size
      and offset + size == min(offset + block_size, manifest.size)
      and is_bad(answer, manifest, index)
  }
}

// That block was asked of the mirror with that name, and what came back passed.
pub spec fn was_read_good(name: Str, file: Uuid, manifest: Manifest, index: Size) -> Bool {
  any Copies.read(mirror, id, offset, _) returned answer {
    mirror.name == name
      and id == file
      and offset == index * block_size
      and answer is :ok(:bytes(bytes))
      and passes(manifest, index, bytes)
  }
}
