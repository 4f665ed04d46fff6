#!/bin/sh
# The proofs suppose that a user's function can do nothing to its Reader but call `get` (see
# `is_intact` in reader.stet). This checks that the compiler holds a user to that.
set -eu

if [ "$(grep -h '^pub fn Reader\.' ./*.stet | cut -d'(' -f1)" != 'pub fn Reader.get' ]; then
  echo "Reader has a new pub method. Claim carries_on of it, and then list it here."
  exit 1
fi

. test/user/project.sh

# Checks a program whose formula has this body.
check() {
  cat > src/main.stet <<STET
import you/signals { Graph, Reaction, Reader, Source }

fn evaluate(source: Source, edit reader: Reader<Int, Source>) -> Int {
  $1
  reader.get(source)
}

fn react(source: Source, edit reader: Reader<Int, Source>) -> Reaction<Int> {
  Reaction { commands: [reader.get(source)] }
}

fn main() {
  var graph = Graph<Int, Source, Source, Int>.new(evaluate, react)
  Console.print("{graph.flush().size}")
}
STET
  stet check src/main.stet > said 2>&1
}

refused() {
  if check "$1" || ! grep -q "error: $2" said; then
    echo "this should be refused as $2: $1"
    cat said
    exit 1
  fi
}

check '_ = reader.get(source)' || { cat said; exit 1; }
refused 'reader.nodes.remove(source)' private
refused '_ = reader.get_untracked(source)' not-public
refused 'reader = Reader<Int, Source>.new(evaluate, 2)' not-public
refused '_ = copy reader' unmet-trait
