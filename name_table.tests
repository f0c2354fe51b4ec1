import random

fn pairs_after(table: NameTable<Int>, after: Str) -> List<(Text, Int)> {
  var pairs = List<(Text, Int)>(), next = table.first_after(after)
  while next is some(cursor) {
    pairs.push((cursor.name, cursor.value()))
    next = cursor.next()
  }

  pairs
}

fn sorted_pairs_after(model: Map<Text, Int>, after: Str) -> List<(Text, Int)> {
  model.map((name, value) => (copy name, value)).filter(pair => pair.0 > after).sorted()
}

type Key = Int where 0 <= it < 12
type Step = put(Key, Int) | remove(Key)

test "a table agrees with a Map that's sorted afterward" (steps: List<Step>, after: Key) {
  var table = NameTable<Int>.new(), model = Map<Text, Int>()
  for step in steps {
    match step {
      :put(key, value) => expect table.put("{key}", value) == model.put("{key}", value)
      :remove(key) => expect table.remove("{key}") == model.swap_remove("{key}")
    }

    expect table.get("{after}") == model.get("{after}")
    expect pairs_after(table, "") == sorted_pairs_after(model, "")
    expect pairs_after(table, "{after}") == sorted_pairs_after(model, "{after}")
  }
}

test "the order holds as runs fill, split and empty" {
  var names = List.filled_by(4 * max_run_size + 1, i => "n{i.zero_pad(4)}"), rng = random.new(1)
  match each("ascending", "descending", "shuffled") {
    "descending" => names.reverse()
    "shuffled" => rng.shuffle(edit names)
    else => {}
  }

  var table = NameTable<Int>.new(), model = Map<Text, Int>()
  for i, name in names { expect table.put(name, i) == model.put(name, i) }
  expect table.runs.size > 4 and table.runs.all(run => run.size <= max_run_size)

  in_order = names.sorted()
  for i, name in in_order { expect table.first_after(name)?.name == in_order.get(i + 1) }

  rng.shuffle(edit names)
  for i, name in names {
    if i % 256 == 0 {
      expect pairs_after(table, "") == sorted_pairs_after(model, "")
    }

    expect table.remove(name) == model.swap_remove(name)
  }

  expect table.runs.is_empty()
}
