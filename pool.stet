// Values that are found by an index, which is reused once its value is removed.
//
// std's IdMap would need one more read from memory at each step of a lookup. A volume holds each id
// in only one place, so it doesn't need that map's protection from stale ids.

internal type Id<T> { index: u32 }

internal type Pool<T: Owned> { slots: List<T?>, vacant: List<u32> }
  claim every index in @vacant { index < @slots.size and @slots[index] is none }
  claim every later in 0..@vacant.size {
    every earlier in 0..later { @vacant[earlier] != @vacant[later] }
  }

// The value that has this id, if one does.
internal spec fn Pool.get(self, id: Id<T>) -> T? { try @slots.get(id.index) }

internal spec fn Pool.count(self) -> Int { @slots.count(slot => slot is not none) }

internal spec fn Pool.sum(self, measure: pure fn(T) -> Int) -> Int {
  @slots.sum(slot => if slot is some(value) { measure(value) } else { 0 })
}

internal fn Pool.new() -> Pool<T> { Pool { slots: [], vacant: [] } }

internal fn Pool.size(self) -> Int { @slots.size - @vacant.size }

internal fn Pool.add(edit self, take value: T) -> Id<T> {
  claim (old self).get(result) is none and identical(@get(result), some(value))
  claim every other: Id<T> {
    other == result or identical(@get(other), (old self).get(other))
  }

  if @vacant.pop() is some(index) {
    @slots[index] = value
    return Id { index }
  }

  index = u32.of(@slots.size) else panic("a volume has at most 2^32 files, and as many directories")
  @slots.push(value)
  Id { index }
}

internal fn Pool.at(self, id: Id<T>) -> edit T {
  edit slot = @slots.get(id.index) else panic("an id comes from this pool")
  edit value = slot else panic("an id isn't used after its value is removed")
  value
}

internal fn Pool.remove(edit self, id: Id<T>) -> T {
  claim identical((old self).get(id), some(result)) and @get(id) is none
  claim @count() == (old self).count() - 1
  claim every other: Id<T> { other == id or identical(@get(other), (old self).get(other)) }

  edit slot = @slots.get(id.index) else panic("an id comes from this pool")
  value = slot.take() else panic("a value is removed only once")
  @vacant.push(id.index)
  value
}
