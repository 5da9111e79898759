// A run of sorted keys. A search mostly waits for memory, so keys that lie close together are
// kept in a quarter of the space, as offsets.

pub type Leaf { keys: Keys = :narrow(0, []) }

// A narrow leaf has a base, and how far each key is above it.
type Keys = wide(List<Int>) | narrow(Int, List<u16>)

const max_offset = 65_535
const key_bytes = 8
const offset_bytes = 2
const cache_line_bytes = 64

// `keys` has to be sorted, with no key twice.
pub fn Leaf.new(take keys: List<Int> = []) -> Leaf {
  if keys.is_empty() { return Leaf {} }

  // The base leaves as much room for smaller keys as for larger ones.
  (least, most) = (keys[0], keys[keys.size - 1])
  room = max_offset - (i128(most) - i128(least))
  if room < 0 { return Leaf { keys: :wide(keys) } }
  base = least.checked_sub(Int(room / 2)) else Int.min_value()
  Leaf { keys: :narrow(base, keys.map(key => u16(key - base))) }
}

pub fn Leaf.size(self) -> Size {
  match @keys {
    :wide(keys) => keys.size
    :narrow(_, offsets) => offsets.size
  }
}

pub fn Leaf.bytes(self) -> Int {
  @size() * (if @keys is :wide(_) { key_bytes } else { offset_bytes })
}

pub fn Leaf.list(self) -> List<Int> {
  match @keys {
    :wide(keys) => keys
    :narrow(base, offsets) => offsets.map(offset => base + offset)
  }
}

pub fn Leaf.has(self, key: Int) -> Bool {
  match @keys {
    :wide(keys) => keys.get(place_of(keys, key, key_bytes)) == key
    :narrow(base, offsets) => {
      offset = offset_of(key, base) else return false
      offsets.get(place_of(offsets, offset, offset_bytes)) == offset
    }
  }
}

// Returns false if the key was there already.
pub fn Leaf.insert(edit self, key: Int) -> Bool {
  match edit @keys {
    :wide(keys) => insert_sorted(edit keys, key, key_bytes)
    :narrow(base, offsets) => {
      if offset_of(key, base) is some(offset) {
        return insert_sorted(edit offsets, offset, offset_bytes)
      }

      // The key is out of the base's reach, so the leaf needs another base, or has to be wide.
      var keys = @list()
      _ = insert_sorted(edit keys, key, key_bytes)
      self = Leaf.new(keys)
      true
    }
  }
}

pub fn Leaf.key_at(self, at: Size) -> Int {
  match @keys {
    :wide(keys) => keys[at]
    :narrow(base, offsets) => base + offsets[at]
  }
}

// Removes the keys from `at` on, and returns them as a leaf.
pub fn Leaf.split_off(edit self, at: Size) -> Leaf {
  match edit @keys {
    :narrow(base, offsets) => Leaf { keys: :narrow(base, split_with_room(edit offsets, at)) }
    :wide(keys) => {
      upper = split_with_room(edit keys, at)
      self = Leaf.new(keys.take())
      Leaf.new(upper)
    }
  }
}

// The new list has room to grow as long as the old one was, so nearly all leaves are allocated just
// once, and in one size.
fn split_with_room<T: Plain>(edit items: List<T>, at: Size) -> List<T> {
  var upper = List<T>()
  upper.reserve_exact(items.size)
  upper.extend(items[at..])
  items.truncate(at)
  upper
}

fn offset_of(key: Int, base: Int) -> u16? { u16.of(try key.checked_sub(base)) }

fn insert_sorted<T: Ordered + Plain>(edit items: List<T>, item: T, item_bytes: Int) -> Bool {
  at = place_of(items, item, item_bytes)
  if items.get(at) == item { return false }
  items.insert(at, item)
  true
}

// Asks for all of the cache lines first, or each step of the search would wait for its own.
inline fn place_of<T: Ordered + Plain>(items: [T], item: T, item_bytes: Int) -> Int {
  for at in 0..items.size by cache_line_bytes / item_bytes { items.prefetch(at) }
  items.partition_point(each => each < item)
}
