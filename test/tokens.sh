#!/bin/sh
# A TOKENS that's empty or malformed stops the server from starting. This needs the built program,
# since a scene can't tell an empty variable from one that isn't set.
for tokens in '' ' ' 'fleet' 'fleet:'; do
  TOKENS=$tokens timeout 10 "$PROGRAM" --listen "127.0.0.1:$PORT"
  code=$?
  if [ $code != 2 ]; then
    echo "with TOKENS='$tokens', expected exit code 2, got $code" >&2
    exit 1
  fi
done
