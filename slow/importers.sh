#!/bin/sh
# Proves, releases and runs new projects that add this package as README.md says. An importer gets
# none of the proofs that are saved here, so each takes minutes, and the gate doesn't run this.
set -eu

package=$(cd "$(dirname "$0")/.." && pwd)
scratch=$(mktemp -d)
trap 'rm -rf "$scratch"' EXIT

# Takes a project's name and what it should print, and reads its program.
expect_release() {
  cat > "$scratch/$1.stet"

  # With an empty cache, no earlier proof can hide a failure.
  export STET_CACHE="$scratch/$1.cache"
  stet new "$scratch/$1" tool empty
  cd "$scratch/$1"
  stet add "$package" local/bitcore
  mv "$scratch/$1.stet" src/main.stet
  stet prove
  stet release
  printed=$(out/main)
  if [ "$printed" != "$2" ]; then
    echo "$1: expected $2, but it printed $printed" >&2
    exit 1
  fi

  echo "$1: passed"
}

# Takes a language and n, and prints README.md's nth block in that language.
readme_block() {
  awk -v language="$1" -v wanted="$2" '
    /^```/ { inside = substr($0, 4) == language && ++count == wanted; next }
    inside' "$package/README.md"
}

# Each example is a stet block, and is followed by a text block of what it prints.
example_count=$(grep -c '^```stet$' "$package/README.md")
for n in $(seq "$example_count"); do
  readme_block stet "$n" | expect_release "example$n" "$(readme_block text "$n")"
done

# An importer proves just the claims that its own calls rely on, so this one makes every call.
expect_release everything "4 of 4 agree" <<'END'
import local/bitcore { Builder, Image }

fn main() {
  var code = Builder.new()
  code.emit([:call("double"), :halt])
  code.label("double")
  code.emit([:dup, :add, :ret])
  program = code.finish()
  images = [
    Image.fixed_width(program),
    Image.single_table(program),
    Image.dense(program),
    Image.packed(program),
  ]

  agreeing = images.count(image => {
    (whole, routine) = (image.run([21]), image.run_from("double", [21]))
    whole.results.stack == routine.results.stack
      and whole.cycles() == program.instruction_count() + whole.stalls.total()
      and image.bytes().size == image.bits.total().ceil_div(8)
  })

  Console.print("{agreeing} of {images.size} agree")
}
END
