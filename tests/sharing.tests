import cores
import tasks
import unionfs { Layer, Union }
import ./helpers { base, linked_base, names_in, text_of }

// Changes every file of the base, and returns what this sandbox then sees.
fn build(take layers: List<Layer>, job: Int) -> Text {
  var union = Union(layers)
  union.set_attributes("usr/lib/libc", owner: u32(job))
  _ = tasks.sleep(1ms)
  union.append("usr/lib/libc", " {job}")
  union.remove("usr/lib/libm")
  _ = tasks.sleep(1ms)
  union.rename("etc", "usr/lib/etc{job}")
  "{text_of(union, "usr/lib/libc")}: {names_in(union, "usr/lib")}"
}

test "sandboxes that run at the same time see only their own changes" {
  layers: List<Layer> = [base()]
  simulate(only: [], () => {
    seen = cores.map([1, 2, 3], job => build(layers, job))
    expect seen == ["printf 1: etc1 libc", "printf 2: etc2 libc", "printf 3: etc3 libc"]
  })

  fresh = Union(layers)
  expect text_of(fresh, "usr/lib/libc") == "printf" and names_in(fresh, "usr/lib") == "libc libm"
  expect names_in(fresh, "/") == "etc usr" and fresh.status("usr/lib/libc")?.attributes.owner == 0
}

// Points a link of the base at a file of this sandbox's own, and writes through it.
fn relink(take layers: List<Layer>, job: Int) -> Text {
  var union = Union(layers)
  union.set_attributes("/bin", owner: u32(job), follow_link: false)
  union.remove("/lib/libz.so")
  _ = tasks.sleep(1ms)
  union.make_link("/lib/libz.so", "own{job}")
  _ = tasks.sleep(1ms)
  union.write("/bin/z", "{job}")
  "{union.real_path("/bin/z")}: {text_of(union, "/bin/z")}"
}

test "sandboxes that run at the same time follow one link to their own files" {
  layers: List<Layer> = [linked_base()]
  simulate(only: [], () => {
    seen = cores.map([1, 2, 3], job => relink(layers, job))
    expect seen == ["/usr/lib/own1: 1", "/usr/lib/own2: 2", "/usr/lib/own3: 3"]
  })

  fresh = Union(layers)
  expect text_of(fresh, "/bin/z") == "Z"
  expect fresh.status("/bin", follow_link: false)?.attributes.owner == 0
}

// Writes a file of the base again, trims it, and then changes it.
fn rewrite(take layers: List<Layer>, job: Int) -> Text {
  var union = Union(layers)
  union.write("usr/lib/libc", "printf")
  union.set_attributes("usr/lib/libc", owner: u32(job))
  _ = tasks.sleep(1ms)
  freed = union.trim()
  _ = tasks.sleep(1ms)
  union.append("usr/lib/libc", " {job}")
  "{freed}: {text_of(union, "usr/lib/libc")}"
}

test "sandboxes that trim one file at the same time see only their own changes" {
  layers: List<Layer> = [base()]
  simulate(only: [], () => {
    seen = cores.map([1, 2, 3], job => rewrite(layers, job))
    expect seen == ["6: printf 1", "6: printf 2", "6: printf 3"]
  })

  expect text_of(Union(layers), "usr/lib/libc") == "printf"
}
