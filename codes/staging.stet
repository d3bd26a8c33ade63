// Holds counts until the last has arrived and their chunk widths can be chosen. A small count takes
// one byte and any other takes nine. They can only be read back in order.

// This byte stands for the next of the large counts.
const escape: u8 = 255

pub type Staging { bytes: List<u8>, large: List<u64> }

pub fn Staging.new() -> Staging { Staging { bytes: [], large: [] } }

pub fn Staging.extend(edit self, counts: [u64]) {
  for count in counts {
    if count < escape {
      @bytes.push(u8(count))
    } else {
      @bytes.push(escape)
      @large.push(count)
    }
  }
}

// Passes all the counts to visit, in order, and at most `batch_size` at a time.
pub fn Staging.each_batch(self, batch_size: Size, visit: fn([u64])) {
  require batch_size > 0

  var batch = List.filled(batch_size, u64(0)), next_large: Size = 0
  for bytes in @bytes.chunks(batch_size) {
    for i, byte in bytes {
      if byte == escape {
        batch[i] = @large[next_large]
        next_large += 1
      } else {
        batch[i] = byte
      }
    }

    visit(batch[..bytes.size])
  }
}
