#!/bin/sh
# Checks that README.md's example of names is demo/styles.stet, which demo/styles.tests tries.
set -eu

sed -n '/^## Named definitions/,/^```$/p' README.md \
  | sed -e '1,/^```stet$/d' -e '$d' -e 's|^import scope/|import |' \
  | diff - demo/styles.stet
