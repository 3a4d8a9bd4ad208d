#!/bin/sh
# Runs heaviest_loft.stet, which takes a few minutes with its builds. It's about the server's limits
# on CPU time, so it needs an optimized server, and not the one that scripts in test/ get.
set -e
cd "$(dirname "$0")/.."
work=$(mktemp -d)
trap 'rm -r "$work"' EXIT

stet build src/main.stet -o "$work/server"
stet build slow/heaviest_loft.stet -o "$work/script"

cd "$work"
port=${PORT:-18080}
PROGRAM="$work/server" DATA="$work/data" HOST=127.0.0.1 PORT=$port URL="http://127.0.0.1:$port" ./script
echo "Every player came back."
