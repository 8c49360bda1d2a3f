#!/bin/sh
# Tests the output and exit codes of the built program, $PROGRAM. It runs in an empty folder.
set -e

# Runs a command, saves what it prints in the files out and err, and checks its exit code.
expect_exit() {
  expected_code=$1
  shift
  code=0
  "$@" > out 2> err || code=$?
  if [ "$code" != "$expected_code" ]; then
    echo "$*: expected exit code $expected_code, but got $code: $(cat err)"
    exit 1
  fi
}

expect_text() {
  grep -qF -- "$2" "$1" || { echo "expected '$2' in $1, but got: $(cat "$1")"; exit 1; }
}

# Writes a playlist of one segment, and an empty file for that segment.
job() {
  mkdir -p "$1"
  printf '#EXTM3U\n#EXTINF:6,\n%s.ts\n#EXT-X-ENDLIST\n' "$2" > "$1/$2.m3u8"
  : > "$1/$2.ts"
}

# The URIs have to lead to the media even when the folders are reached through links.
mkdir -p jobs disk/deep/public
ln -s disk/deep/public public
ln -s ../disk/second jobs/2
for level in lo hi; do
  job jobs/1 $level
  job disk/second $level
done
echo '{"levels": ["lo", "hi"], "pieces": ["1/{level}.m3u8", "../jobs/2/{level}.m3u8"]}' > jobs/plan.json

expect_exit 0 "$PROGRAM" jobs/plan.json public/show/
grep -v '^#' public/show/hi.m3u8 > uris
printf '../../../../jobs/1/hi.ts\n../../../second/hi.ts\n' | diff - uris
while read -r uri; do test -f "public/show/$uri"; done < uris

# A plan in the working folder can name a playlist beside it, or one by its absolute path.
job . here
echo '{"levels": ["lo"], "pieces": ["here.m3u8", "'"$PWD"'/jobs/1/lo.m3u8"]}' > near.json
echo '{"levels": ["lo"], "pieces": ["../here.m3u8", "'"$PWD"'/jobs/1/lo.m3u8"]}' > jobs/far.json
for plan in near.json jobs/far.json; do
  expect_exit 0 "$PROGRAM" $plan paths
  grep -v '^#' paths/lo.m3u8 > uris
  printf '../here.ts\n../jobs/1/lo.ts\n' | diff - uris
done

# A plan can come through a pipe, which can only be read once.
echo '{"levels": ["lo"], "pieces": ["'"$PWD"'/here.m3u8"]}' | expect_exit 0 "$PROGRAM" /dev/stdin piped
expect_text piped/lo.m3u8 ../here.ts

# A second run replaces the first, but not once the folder holds a link that it didn't make.
expect_exit 0 "$PROGRAM" jobs/plan.json public/show
ln -s hi.m3u8 public/show/best.m3u8
expect_exit 3 "$PROGRAM" jobs/plan.json public/show
test -L public/show/best.m3u8

# An output that's itself a link, or a file, is left as it is.
mkdir empty
ln -s empty to_folder
ln -s nowhere to_nothing
for link in to_folder to_nothing; do
  expect_exit 3 "$PROGRAM" jobs/plan.json $link
  test -L $link
done
expect_exit 3 "$PROGRAM" jobs/plan.json jobs/1/lo.ts
test -f jobs/1/lo.ts

# The link to a job's folder is switched while its playlist is read. A named pipe fixes the timing.
ranged() { printf '#EXTM3U\n#EXTINF:6,\n#EXT-X-BYTERANGE:%s@0\nm.ts\n#EXT-X-ENDLIST\n' "$1"; }
switch_while_read() {
  ln -sfn v1 cur
  { ranged 100; ln -sfn v2 cur; } > v1/a.m3u8 &
}

mkdir v1 v2
mkfifo v1/a.m3u8
ranged 200 > v2/a.m3u8
echo '{"levels": ["a"], "pieces": ["cur/a.m3u8"]}' > switched.json
switch_while_read
expect_exit 0 "$PROGRAM" switched.json switched
wait
expect_text switched/a.m3u8 100@0
expect_text switched/a.m3u8 ../v1/m.ts

# If the output is behind that link too, its URIs would lead to the other job's media.
switch_while_read
expect_exit 2 "$PROGRAM" switched.json cur/show
wait
test ! -e v1/show
test ! -e v2/show

rm jobs/2/hi.m3u8
expect_exit 2 "$PROGRAM" jobs/plan.json other
expect_text err 'piece 2 at hi'
test ! -e other

expect_exit 0 "$PROGRAM" --help
expect_text out usage
