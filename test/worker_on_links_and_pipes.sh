#!/bin/sh
# Gives the built-in worker a real symbolic link and a named pipe. It starts in an empty folder.
set -eu

mkdir docs
echo '# Secret' > secret.md
echo '[b](b.md)' > docs/a.md
ln -s ../secret.md docs/link.md
mkfifo docs/pipe.md

# The worker follows no link out of its root, and doesn't wait on a named pipe.
printf '{"item":"%s"}\n' a.md link.md pipe.md | "$PROGRAM" worker --root docs > out
diff - out <<'END'
{"item":"a.md","result":{"bytes":10},"next":["b.md"]}
{"item":"link.md","error":"docs/link.md: it's a symbolic link, which isn't followed","next":[]}
{"item":"pipe.md","error":"docs/pipe.md: it's a pipe, a socket or a device that can't be used here","next":[]}
END
