// The shapes that have been read. None is tested until all are known to be good, so they're packed:
// one of 13 squares takes about 7 bytes.
import ./bitmap { Bitmap }
import ./shape { Shape }

pub type Entry = small(Bitmap) | large(read Shape)

// In `packed`, a byte of 0 stands for the next of the large shapes.
pub type Stock { packed: List<u8>, large: List<Shape>, count: Size }

pub fn Stock.new() -> Stock { Stock { packed: [], large: [], count: 0 } }

pub inline fn Stock.add_small(edit self, bitmap: Bitmap) {
  bitmap.pack(edit @packed)
  @count += 1
}

pub fn Stock.add(edit self, take shape: Shape) {
  if Bitmap.of(shape) is some(bitmap) { return @add_small(bitmap) }
  @packed.push(0)
  @large.push(shape)
  @count += 1
}

pub fn Stock.append(edit self, take later: Stock) {
  @packed.extend(later.packed)
  @count += later.count
  @large.append(take later.large)
}

// Some shapes in a row, as a job for one core.
pub type Batch { start: Size, end: Size, first_large: Size }

// A short input gets short batches, so that its shapes are still shared among the cores.
const min_batch_count = 64

// A large shape ends its batch, since it may take as long as thousands of small ones.
pub fn Stock.batches(self, max_shapes: Size) -> List<Batch> {
  size = min(@count / min_batch_count, max_shapes)
  var batches = List<Batch>(), at = 0, large_count = 0
  while at < @packed.size {
    (start, first_large) = (at, large_count)
    for _ in 0..max(size, 1) {
      if @packed[at] == 0 {
        at += 1
        large_count += 1
        break
      }

      at += bitmap.packed_size(@packed[at], @packed[at + 1])
      if at == @packed.size { break }
    }

    batches.push(Batch { start, end: at, first_large })
  }

  batches
}

pub inline fn Stock.each_in(self, batch: Batch, visit: fn(Entry)) {
  bytes = concat([@packed[batch.start..batch.end], [0, 0, 0]])
  var at = 0
  while at < batch.end - batch.start {
    if bytes[at] == 0 { return visit(:large(@large[batch.first_large])) }
    small = Bitmap.unpack(bytes[at..])
    at += bitmap.packed_size(small.width, small.height)
    visit(:small(small))
  }
}
