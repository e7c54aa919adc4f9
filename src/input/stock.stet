// The shapes that have been read. None is tested until all are known to be good, so they're packed:
// one of 13 squares takes under 6 bytes.
import ../shapes/bitmap { Bitmap }
import ../shapes/shape { Shape }

pub type Entry = small(Bitmap) | large(read Shape)

pub spec fn Entry.shape(self) -> Shape {
  match self {
    :small(bitmap) => bitmap.shape()
    :large(shape) => shape
  }
}

// The shapes from one piece of the input. In `packed`, a byte of 0 stands for the next large shape,
// since no bitmap has a width of 0.
pub type Shelf { packed: List<u8>, large: List<Shape>, count: Size }
  // A name fills a shape's whole box, so a larger one could use up the memory.
  claim every shape in @large { shape.width * shape.height <= 100_000_000 }

pub fn Shelf.new() -> Shelf { Shelf { packed: [], large: [], count: 0 } }

pub inline fn Shelf.add_small(edit self, bitmap: Bitmap) {
  bitmap.pack(edit @packed)
  @count += 1
}

pub fn Shelf.add(edit self, take shape: Shape) {
  proved require shape.width * shape.height <= 100_000_000

  if Bitmap.of(shape) is some(bitmap) { return @add_small(bitmap) }
  @packed.push(0)
  @large.push(shape)
  @count += 1
}

// The shelves aren't joined, since a list that grows leaves its old memory behind.
pub type Stock { shelves: List<Shelf> }

pub fn Stock.of(take shelf: Shelf) -> Stock {
  var packed = List.filled(shelf.packed.size + bitmap.overread, u8(0))
  packed[..shelf.packed.size].copy_from(shelf.packed)
  shelf.packed = packed
  Stock { shelves: [shelf] }
}

pub fn Stock.append(edit self, take later: Stock) { @shelves.append(take later.shelves) }

// Some shapes in a row, as a job for one core.
pub type Batch { shelf: Size, start: Size, count: Size, first_large: Size }

// A short input gets short batches, so that its shapes are still shared among the cores.
const min_batch_count = 64

// A large shape ends its batch, since it may take as long as thousands of small ones.
pub fn Stock.batches(self, max_shapes: Size) -> List<Batch> {
  size = min(@shelves.sum(shelf => shelf.count) / min_batch_count, max_shapes)
  var batches = List<Batch>()
  for i, shelf in @shelves {
    even_size = shelf.count.ceil_div(max(shelf.count.ceil_div(max(size, 1)), 1))
    var batch = Batch { shelf: i, start: 0, count: 0, first_large: 0 }, at = 0
    for done in 1..=shelf.count {
      is_large = shelf.packed[at] == 0
      at += if is_large { 1 } else { bitmap.packed_size(shelf.packed[at..]) }
      batch.count += 1
      if is_large or batch.count == even_size or done == shelf.count {
        batches.push(batch)
        batch = Batch {
          shelf: i,
          start: at,
          count: 0,
          first_large: batch.first_large + Int(is_large),
        }
      }
    }
  }

  batches
}

pub inline fn Stock.each_in(self, batch: Batch, visit: fn(Entry)) {
  shelf = @shelves[batch.shelf]
  var at = batch.start
  for _ in 0..batch.count {
    if shelf.packed[at] == 0 { return visit(:large(shelf.large[batch.first_large])) }
    small = Bitmap.unpack(shelf.packed[at..])
    at += bitmap.packed_size(shelf.packed[at..])
    visit(:small(small))
  }
}
