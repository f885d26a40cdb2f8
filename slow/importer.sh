#!/bin/sh
# Checks that a program which adds this package can prove that its calls end and never panic, as
# README.md says, and can rely on what they promise. It takes some minutes, so the gate doesn't
# run it.
set -eu

package=$(cd "$(dirname "$0")/.." && pwd)
project=$(mktemp -d)
trap 'rm -rf "$project"' EXIT
cd "$project"
stet new importer tool empty
cd importer
rm -f src/*.tests
stet add "$package" scope/branches

# Takes the types of identifiers and values, the function to call, any further arguments, and any
# further claim.
prove_for() {
  cat > src/main.stet <<END
import scope/branches { Copied, Policy, Tree }

type Link = fill | connects_to
type Drawing = Tree<$1, Link, $2>

pub data Style { name: Text?, number: Int }

table policy(link: Link) -> Policy {
  :fill        => :bring
  :connects_to => :clear
}

pub fn paste(source: Drawing, selection: [$1], into: Drawing, take ids: List<$1>) -> Copied<$1, Link, $2> {
  claim never panics
  claim terminates
  ${5-}

  branches.$3(source, selection, into, :last_in(none), none, policy, () => ids.pop()${4-})
}

fn main() { _ = paste(Drawing.of([]), [], Drawing.of([]), []) }
END
  stet prove
}

prove_for Int Text duplicate
prove_for Text Int duplicate

naming='style => style.name, style => style.name.map(name => (copy name, style.number))'
settling='_ => :use_theirs, (style, number) => Style { ..style, number }'
prove_for Text Style duplicate_named ", $naming, $settling"
prove_for Text Int duplicate ", keep_ids: true"
prove_for Int Text duplicate "" \
  'claim if succeeds { result.preserves(into) and result.copies_whole(source) }'
