#!/bin/sh
# Adds the package to a new project as README.md says, and runs README.md's example and the demo
# there. Another project may do less with the package's types than its own subfolders may.
set -eu

package=$PWD
project=$(mktemp -d)
trap 'rm -rf "$project"' EXIT
cd "$project"
stet new . tool empty
stet add "$package" local/unionfs

# Runs src/main.stet, and compares what it prints with standard input.
expect_output() {
  stet run < /dev/null > printed
  diff -u - printed
}

sed -n '/^```stet$/,/^```$/p' "$package/README.md" | grep -v '^```' > src/main.stet
expect_output <<'END'
libc.a 6
libm.a 7
7 bytes stored
END

sed 's|^import unionfs|import local/unionfs|' "$package/demo/main.stet" > src/main.stet
expect_output <<'END'
The builder stores 17 bytes, and these records:
  /hosts      file
  /lib        redirect("/usr/lib")
  /usr        directory
  /usr/cc     file_with_lower_data
  /usr/lib    whiteout
  /var        directory
  /var/cache  opaque_directory
A sandbox on top of the builder's layer sees:
  hosts: localhost builder
  lib/
    libc.a: printf
  usr/
    cc: a very large compiler
  var/
    cache/
The neighbor still sees:
  hosts: localhost
  usr/
    cc: a very large compiler
    lib/
      libc.a: printf
  var/
    cache/
      old.o: stale
END

cat > src/main.stet <<'END'
import local/unionfs { Union }

fn main() {
  var union = Union()
  union.write("a", "x")
  Console.print("{union.changes()}")
}
END
expect_output <<'END'
[Change { path: "/a", record: file }]
END

# Every public type can be printed, apart from the three whose fields are private.
{
  echo 'import local/unionfs'
  echo 'fn main() {}'
  sed -nE 's/^pub (data|type|table) ([A-Za-z]+).*/\2/p' "$package"/*.stet | sort -u |
    grep -vxE 'Layer|Listing|Union' |
    awk '{ print "pub fn show_" tolower($1) "(value: unionfs." $1 ") -> Text { \"{value}\" }" }'
} > src/main.stet
grep -q unionfs.Status src/main.stet
stet check --fix
