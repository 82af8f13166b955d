#!/bin/sh
# Tests the built program, $PROGRAM, on real files. It runs in an empty folder.
set -eu
export LC_ALL=C

expect_exit() {
  expected_code=$1
  shift
  code=0
  "$@" > out 2> err || code=$?
  if [ "$code" != "$expected_code" ]; then
    echo "$*: expected exit code $expected_code, but got $code: $(cat err)"
    exit 1
  fi
}

expect_text() {
  grep -qF -- "$2" "$1" || { echo "expected '$2' in $1, but got: $(cat "$1")"; exit 1; }
}

# 200,003 lines of 32 bytes, with many equal keys in their first four.
awk 'BEGIN { for (n = 200003; n > 0; n--) printf "%04d %026d\n", rand() * 10000, n }' > original
sort original > by_record
sort -s -k 1,1 original > by_key
mkdir disk

for memory in 64K 1M 64M; do
  cp original disk/records
  expect_exit 0 "$PROGRAM" disk/records -r 32 -m $memory
  cmp by_record disk/records

  cp original disk/records
  expect_exit 0 "$PROGRAM" disk/records -r 32 --key-size 4 -m $memory
  cmp by_key disk/records
  [ "$(ls -A disk)" = records ]
done

cp original disk/records
expect_exit 1 "$PROGRAM" disk/records -r 32 -m 10K
expect_text err 'the block map and buffers need'

expect_exit 1 sh -c 'ulimit -f 100; exec "$PROGRAM" disk/records -r 32'
expect_text err 'ulimit -f'
cmp original disk/records

# A check isn't refused for what only matters to writing.
cp by_key read_only
chmod a-w read_only
expect_exit 0 sh -c 'ulimit -f 100; exec "$PROGRAM" read_only -r 32 --check --key-size 4'
expect_text out 'In order: 200,003 records'
expect_exit 6 "$PROGRAM" disk/records -r 32 --check 3>> disk/records
cmp original disk/records

# A sort still is, even if the file is in order.
expect_exit 1 sh -c 'ulimit -f 100; exec "$PROGRAM" by_record -r 32'
expect_text err 'ulimit -f'
expect_exit 1 "$PROGRAM" by_record -r 32 3>> by_record
expect_text err "it's busy"

# By any name, the file is refused while another program has it open to write, and sorted otherwise.
ln disk/records hard_link
ln -s disk folder_link
ln -s disk/records link
ln -s ../link disk/link_to_link
ln -s "$PWD/disk/records" absolute_link
not_utf8=$(printf 'caf\351')
ln disk/records "$not_utf8"
ln -s "$not_utf8" link_to_not_utf8
for name in disk/records hard_link folder_link/records link disk/link_to_link absolute_link \
  link_to_not_utf8; do
  cp original disk/records
  expect_exit 1 "$PROGRAM" $name -r 32 3>> disk/records
  expect_text err "\"$name\": it's busy"
  cmp original disk/records

  expect_exit 0 "$PROGRAM" $name -r 32
  cmp by_record disk/records
done

# The fake disk doesn't report a file's holes, so they're tested here. These only read, so that a
# mistake can't fill the real disk.
truncate -s 1M sparse
expect_exit 0 "$PROGRAM" sparse -r 1024 --preview
expect_text out 'up to 1.0 MiB more'
truncate -s "$(df -Pk . | awk 'NR == 2 { printf "%.0fK", $2 + 1024 }')" sparse
expect_exit 1 "$PROGRAM" sparse -r 1024 --preview
expect_text err 'the file is sparse or compressed'
printf z | dd of=sparse conv=notrunc 2> /dev/null
expect_exit 6 "$PROGRAM" sparse -r 1024 --check
rm sparse

mkfifo pipe
expect_exit 1 "$PROGRAM" pipe -r 32
expect_exit 1 "$PROGRAM" pipe -r 32 --check

expect_exit 0 "$PROGRAM" --help
expect_text out usage
