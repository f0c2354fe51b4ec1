import cores
import tasks
import unionfs { Layer, Union }
import ./helpers { base, names_in, text_of }

// Changes every file of the base, and returns what this sandbox then sees.
fn build(take layers: List<Layer>, job: Int) -> Text {
  var union = Union(layers)
  union.set_attributes("usr/lib/libc", owner: u32(job))
  _ = tasks.sleep(1ms)
  union.append("usr/lib/libc", " {job}")
  union.remove("usr/lib/libm")
  _ = tasks.sleep(1ms)
  union.rename("etc", "usr/lib/etc{job}")
  "{text_of(union, "usr/lib/libc")}: {names_in(union, "usr/lib")}"
}

test "sandboxes that run at the same time see only their own changes" {
  layers: List<Layer> = [base()]
  simulate(only: [], () => {
    seen = cores.map([1, 2, 3], job => build(layers, job))
    expect seen == ["printf 1: etc1 libc", "printf 2: etc2 libc", "printf 3: etc3 libc"]
  })

  fresh = Union(layers)
  expect text_of(fresh, "usr/lib/libc") == "printf" and names_in(fresh, "usr/lib") == "libc libm"
  expect names_in(fresh, "/") == "etc usr" and fresh.status("usr/lib/libc")?.attributes.owner == 0
}
