#!/bin/sh
# Runs the page's own script, src/page/live.js, against the built server. It needs Node 20 or later.
node=${NODE:-nodejs}
if ! command -v "$node" > /dev/null; then
  echo "there's no $node here. Set NODE to Node's command." > "$SKIP_FILE"
  exit 0
fi

exec "$node" "$(dirname "$0")/live_page.mjs"
