#!/bin/sh
# Gives the built program, $PROGRAM, the kinds of --out that a simulated machine doesn't have.
. "$(dirname "$0")/helpers.sh"

printf 'height 1\nletter a\n#\n' > source
"$PROGRAM" build source -o font 2> summary
"$PROGRAM" build source -o /dev/null
"$PROGRAM" build source -o /dev/stdout | cmp - font

# A program that tried to read this pipe would wait for a writer.
mkfifo pipe
timeout 20 cat pipe > piped &
timeout 20 "$PROGRAM" build source -o pipe
wait
cmp piped font

# A stream is added to, whatever the file behind it holds.
echo 'my notes' > notes
for stream in /dev/stdout /dev/fd/1 /proc/self/fd/1 /dev/stderr /dev/fd/2 /proc/self/fd/2; do
  cp notes log
  "$PROGRAM" build source -o $stream >> log 2>&1
  cat notes font summary | cmp - log
done

# By any other name that file is refused, though it's also standard output.
ln -s log link
for out in log link; do
  cp notes log
  expect_refusal "^bitfont: $out: .* isn't a font" "$PROGRAM" build source -o $out >> log
  cmp notes log
done

# So is a file that only appears while the source is being read.
mkfifo slow
timeout 20 sh -c 'exec > slow; cp notes late; cat source' &
expect_refusal "isn't a font" timeout 20 "$PROGRAM" build slow -o late
wait
cmp notes late
