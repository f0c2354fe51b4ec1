// Values that are found by an index, which is reused once its value is removed.
//
// std's IdMap would need one more read from memory at each step of a lookup. A volume holds each id
// in only one place, so it doesn't need that map's protection from stale ids.

internal type Id<T> { index: u32 }

internal type Pool<T: Owned> { slots: List<T?>, vacant: List<u32> }

// The value that has this id, if one does.
internal spec fn Pool.get(self, id: Id<T>) -> T? { try @slots.get(id.index) }

internal fn Pool.new() -> Pool<T> { Pool { slots: [], vacant: [] } }

internal fn Pool.size(self) -> Int { @slots.size - @vacant.size }

internal fn Pool.add(edit self, take value: T) -> Id<T> {
  if @vacant.pop() is some(index) {
    @slots[index] = value
    return Id { index }
  }

  index = u32(@slots.size)
  @slots.push(value)
  Id { index }
}

internal fn Pool.at(self, id: Id<T>) -> edit T {
  edit value = @slots[id.index] else panic("an id isn't used after its value is removed")
  value
}

internal fn Pool.remove(edit self, id: Id<T>) -> T {
  value = @slots[id.index].take() else panic("a value is removed only once")
  @vacant.push(id.index)
  value
}

internal fn Pool.sum(self, measure: fn(T) -> Int) -> Int {
  @slots.sum(slot => if slot is some(value) { measure(value) } else { 0 })
}
