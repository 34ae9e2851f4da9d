#!/bin/sh
# Tests the public page's script. It needs Node.js 20.18 or later, as `nodejs` or named by NODE.
node=${NODE:-nodejs}
if ! command -v "$node" > /dev/null; then
  echo "Node.js isn't installed as $node. Set NODE, and pass --script-env NODE." > "$SKIP_FILE"
  exit 0
fi

exec "$node" --experimental-eventsource --no-warnings "$(dirname "$0")/public_page.mjs"
