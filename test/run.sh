#!/bin/sh
# Tests the output and exit codes of the built program, $PROGRAM. It runs in an empty folder.
set -eu

# Runs a command, saves what it prints in the files out and err, and checks its exit code.
expect_exit() {
  expected_code=$1
  shift
  code=0
  "$@" > out 2> err || code=$?
  if [ "$code" != "$expected_code" ]; then
    echo "$*: expected exit code $expected_code, but got $code: $(cat err)"
    exit 1
  fi
}

expect_text() {
  grep -qF -- "$2" "$1" || { echo "expected '$2' in $1, but got: $(cat "$1")"; exit 1; }
}

mkdir dumps
printf '(192.0.2.9, 232.1.1.1)\nend\n' > dumps/a.dump
expect_exit 0 "$PROGRAM" dumps
expect_text out 'Audited 1 router.'

# A clean report that's lost doesn't pass for one that was delivered.
expect_exit 2 sh -c '"$PROGRAM" dumps > /dev/full'
expect_text err 'the report was cut short'
expect_exit 2 sh -c '"$PROGRAM" --print-inventory dumps > /dev/full'
expect_text err 'the inventory was cut short'

printf '(*, 232.1.1.1)\nend\n' > dumps/b.dump
expect_exit 1 "$PROGRAM" dumps
expect_text out '(*, 232.1.1.1/32) at line 1'
expect_exit 0 "$PROGRAM" --range 239.0.0.0/8 dumps

# An inventory may be in the folder, outside it or a pipe, but can't be a folder.
mkdir listed
cp dumps/a.dump listed/
printf 'router a\nend\n' | tee net.txt > listed/net.txt
expect_exit 0 "$PROGRAM" --inventory listed/net.txt listed
expect_exit 0 "$PROGRAM" listed --inventory "$PWD/net.txt"
expect_exit 0 sh -c 'cat net.txt | "$PROGRAM" --inventory /dev/stdin listed'
expect_text out 'Routers that differ from the inventory: none'
expect_exit 2 "$PROGRAM" --inventory dumps listed
expect_text err "dumps: can't be read: it's a folder"

# A router's name may have dots in it.
mkdir dotted
cp dumps/a.dump dotted/
cp dumps/b.dump dotted/edge-1.lon.dump
expect_exit 1 "$PROGRAM" dotted
expect_text out '  edge-1.lon'

# A dump isn't clean if an entry follows a comment and a lone CR, or if zeros have replaced one.
mkdir hiding
printf '! saved by hand\r(*, 232.1.1.1)\nend\n' > hiding/a.dump
printf '(192.0.2.9, 239.1.1.1) in et\0\0\0\0\0\0\0\0\0\0\0\0\0\0\0\0\0\0\0\0\0\0\0h0\nend\n' > hiding/b.dump
expect_exit 2 "$PROGRAM" hiding
expect_text err 'a.dump:1: '
expect_text err 'b.dump:1: '

# A name that isn't UTF-8 is still read, and a line break in one can't add a line to the report.
mv dumps/b.dump "$(printf 'dumps/b\377\nforged.dump')"
expect_exit 1 "$PROGRAM" dumps
test "$(grep -c '^forged' out)" = 0

# The folder's own name needn't be UTF-8 either.
cp -R dumps "$(printf 'caf\351')"
expect_exit 1 "$PROGRAM" "$(printf 'caf\351')"

# The parser can't follow a link out of the folder, and doesn't wait on a pipe.
printf '(*, 232.9.9.9)\nend\n' > outside
ln -s ../outside dumps/link.dump
mkfifo dumps/pipe.dump
expect_exit 2 "$PROGRAM" dumps
expect_text err "link.dump: can't be read: Permission denied"
expect_text err "pipe.dump: can't be read: Not a regular file"
test "$(grep -c 232.9.9.9 out)" = 0

expect_exit 2 "$PROGRAM" missing
expect_text err 'no such file or folder'

expect_exit 0 "$PROGRAM" --help
expect_text out usage
