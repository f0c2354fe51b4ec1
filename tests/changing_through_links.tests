// Changing what links lead to.

import unionfs { Error, Union }
import ./helpers { linked_base, names_in, restacked, text_of }

test "a change through a link is made at the real path, and the link isn't copied up" {
  base = linked_base()
  var union = Union([base])
  union.set_attributes("/lib/libz.so", mode: 0o600)
  expect union.status("/usr/lib/libz.so.1")?.attributes.mode == 0o600 and union.stored_bytes() == 0
  union.append("/bin/sh", "!")
  expect text_of(union, "/usr/bin/dash") == "D!" and union.stored_bytes() == 2
  expect union.changes().map(change => change.path)
    == ["/usr", "/usr/bin", "/usr/bin/dash", "/usr/lib", "/usr/lib/libz.so.1"]

  union.set_attributes("/bin/sh", owner: 7, follow_link: false)
  expect union.status("/bin/sh", follow_link: false)?.attributes.owner == 7
  expect union.status("/usr/bin/dash")?.attributes.owner == 0
    and union.read_link("/bin/sh") == "dash"
  expect text_of(Union([base]), "/bin/sh") == "D"
}

test "a dangling link's file can be created, but not its directory" {
  var union = Union([linked_base()])
  union.make_link("/out", "etc/new")
  expect union.status("/out") is none
  expect union.read("/out") fails Error { path: "/out", reason: :missing }
  expect union.resize("/out", 1) fails Error { path: "/out", reason: :missing }
  for path in ["/out", "/out/", "/out/."] {
    expect union.make_directory(path) fails Error { path, reason: :exists }
    expect union.make_directories(path) fails Error { path, reason: :exists }
  }

  expect union.make_directories("/out/x") fails Error { path: "/out/x", reason: :missing }
  union.make_link("/via", "bin/new")
  expect union.make_directories("/via/x") fails Error { path: "/via/x", reason: :missing }

  if each(true, false) { union.write("/out", "N") } else { union.append("/out", "N") }
  expect text_of(union, "/etc/new") == "N" and union.read_link("/out") == "etc/new"

  union.make_link("/p", "etc/other/")
  expect union.write("/p", "") fails Error { path: "/p", reason: :not_a_directory }
  union.make_link("/far", "none/new")
  expect union.write("/far", "") fails Error { path: "/far", reason: :missing }
}

test "a directory's ancestors may be links that lead to directories" {
  var union = Union([linked_base()])
  union.make_directories("/bin")
  expect union.changes().is_empty()
  union.make_directories("/bin/a/b")
  expect names_in(union, "/usr/bin/a") == "b"
  expect union.make_directory("/bin") fails Error { path: "/bin", reason: :exists }
  expect union.make_directories("/bin/sh") fails Error { path: "/bin/sh", reason: :exists }
  expect union.make_directories("/bin/sh/x") fails Error {
    path: "/bin/sh/x",
    reason: :not_a_directory,
  }
}

test "a link that loops can't be written through, but can be renamed and removed" {
  var union = Union([linked_base()])
  union.make_link("/loop", "loop")
  refusal = Error { path: "/loop/x", reason: :too_many_links }
  expect union.write("/loop/x", "") fails refusal
  expect union.make_directories("/loop/x") fails refusal
  expect union.rename("/etc", "/loop/x") fails refusal
  expect union.rename("/none", "/loop/x") fails Error { path: "/none", reason: :missing }
  expect union.make_directories("/loop") fails Error { path: "/loop", reason: :exists }
  union.rename("/loop", "/pool")
  union.remove("/pool")
  expect union.changes().is_empty()
}

test "removing never follows a last link, or one in the tree" {
  var union = Union([linked_base()])
  expect union.remove_all("/bin/") fails Error { path: "/bin/", reason: :not_a_directory }
  expect union.remove_all("/bin/.") fails Error { path: "/bin/.", reason: :invalid_path }
  union.make_link("/etc/u", "/usr")
  union.remove_all("/etc")
  union.remove_all("/bin")
  expect names_in(union, "/usr/bin") == "dash sh z"

  union.make_directory("/bin")
  expect names_in(union, "/bin") == "" and names_in(restacked(union), "/bin") == ""
}

test "a rename finds both real places first" {
  var union = Union([linked_base()])
  expect union.rename("/usr", "/bin/x") fails Error { path: "/bin/x", reason: :into_itself }
  expect union.rename("/etc", "/lib") fails Error { path: "/lib", reason: :not_a_directory }
  union.rename("/bin/dash", "/usr/bin/dash")
  expect union.changes().is_empty()

  union.rename("/etc/conf", "/bin/sh")
  expect union.status("/usr/bin/sh", follow_link: false)?.kind == :file
  expect text_of(union, "/usr/bin/sh") == "C" and text_of(union, "/usr/bin/dash") == "D"
  union.rename("/bin", "/etc/bin")
  expect union.read_link("/etc/bin") == "usr/bin" and union.status("/etc/bin") is none
}

test "a lower directory that's renamed through a link is redirected to its real path" {
  var union = Union([linked_base()])
  union.make_link("/u", "usr")
  union.rename("/u/lib", "/bin/lib")
  union.remove("/u")
  expect names_in(restacked(union), "/usr/bin/lib") == "libz.so libz.so.1"
  expect union.changes().any(change => change.record == :redirect("/usr/lib"))
}

test "a link may be moved to where it leads, or onto its own file" {
  var union = Union([linked_base()])
  union.rename("/bin/sh", "/bin/dash")
  union.rename("/bin", "/bin/bin")
  expect names_in(union, "/usr/bin") == "bin dash z" and union.read_link("/usr/bin/dash") == "dash"
}

test "each of a rename's paths may follow 40 links" {
  var union = Union()
  union.write("/a", "")
  union.make_link("/s", ".")
  forty = "/s".repeat(40)
  union.rename("{forty}/a", "{forty}/b")
  expect names_in(union, "/") == "b s"

  expect union.rename("{forty}/s/b", "/c") fails Error {
    path: "{forty}/s/b",
    reason: :too_many_links,
  }

  expect union.rename("/b", "{forty}/s/c") fails Error {
    path: "{forty}/s/c",
    reason: :too_many_links,
  }

  expect union.rename("none", "b/") fails Error { path: "none", reason: :missing }
}

test "make_directories takes a last link that needs over 40 links for something in its way" {
  var union = Union()
  union.make_directory("/d")
  union.make_link("/c1", "d")
  for n in 2..=41 { union.make_link("/c{n}", "c{n - 1}") }

  expect union.make_directories("/c40") succeeds
  expect union.make_directories("/c41") fails Error { path: "/c41", reason: :exists }
  expect union.make_directories("/c41/x") fails Error { path: "/c41/x", reason: :too_many_links }
}
