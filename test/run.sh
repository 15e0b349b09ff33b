#!/bin/sh
# Tests the output and exit codes of the built program, $PROGRAM. It runs in an empty folder.
set -eu

# Runs a command, saves what it prints in the files out and err, and checks its exit code.
expect_exit() {
  expected_code=$1
  shift
  code=0
  "$@" > out 2> err || code=$?
  if [ "$code" != "$expected_code" ]; then
    echo "$*: expected exit code $expected_code, but got $code: $(cat err)"
    exit 1
  fi
}

expect_text() {
  grep -qF -- "$2" "$1" || { echo "expected '$2' in $1, but got: $(cat "$1")"; exit 1; }
}

example="$(dirname "$0")/../example"
expect_exit 0 "$PROGRAM" "$example/catalog.json" "$example/postings.json" "$example/students.json"
expect_text out "S2 李强 for P2 国土空间规划: needs the employer's ruling"
expect_text out '1998/080619W 计算机软件 was merged into 2012/080902 软件工程'

set -- "$example/catalog.json" "$example/postings.json" "$example/students.json"
expect_exit 0 "$PROGRAM" "$@" --questions
expect_text out 'Waiting: S2 李强'
expect_exit 0 "$PROGRAM" "$@" --rulings "$example/rulings.json"
expect_text out 'Ruling: granted for this major (电话确认)'

# The example's graduate editions and their mapping list master first, and then doctor.
echo '[{"id": "P", "title": "研究员", "rule": "highest_degree", "majors": [
  {"level": "doctor", "edition": "2022", "accept": ["0812"]}]}]' > postings.json
echo '[{"id": "S", "name": "赵磊", "degrees": [
  {"level": "doctor", "edition": "2011", "code": "081201"},
  {"level": "master", "edition": "2011", "code": "081201"}]}]' > students.json
expect_exit 0 "$PROGRAM" "$example/catalog.json" postings.json students.json
expect_text out 'S 赵磊 for P 研究员: eligible'
expect_text out 'doctor 2011/081201 计算机系统结构: eligible'

expect_exit 2 "$PROGRAM" missing missing missing
expect_text err 'no such file or folder'

expect_exit 2 "$PROGRAM" --no-such-option

# Decisions that couldn't be written mustn't pass for a finished run.
if [ -c /dev/full ]; then
  to_full_disk() { "$@" > /dev/full; }
  expect_exit 3 to_full_disk "$PROGRAM" "$example/catalog.json" postings.json students.json
  expect_text err 'the output is incomplete'
fi

expect_exit 0 "$PROGRAM" --help
expect_text out usage
