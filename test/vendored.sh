#!/bin/sh
# Sets up a caller's own module as README.md says, and runs it before and after `go mod vendor`. It
# runs in the package's folder.
set -e

work=$(mktemp -d)
trap 'rm -rf "$work"' EXIT

# hosts.sh builds go/lib at the same time, so this has its own copy of the library.
mkdir "$work/library" "$work/caller"
cp go/go.mod go/*.go go/*.c "$work/library"
stet build yogurtshelf.stet --lib c -o "$work/library/lib"

# Prints README.md's one block in that language.
readme_block() {
  sed -n '/^```'"$1"'$/,/^```$/p' README.md | sed '1d;$d'
}

mkdir "$work/caller/readme"
readme_block go > "$work/caller/readme/main.go"
readme_block text > "$work/shown"

# Between them, the example and dropslow's tests make all three calls.
cp -R go/example_test.go go/cmd/dropslow "$work/caller"
cd "$work/caller"
go mod init caller
go mod edit -require yogurtshelf@v0.0.0 -replace yogurtshelf=../library
go test -count=1 ./...
go run ./dropslow > "$work/before"

# README.md's program prints just what it shows.
go run ./readme > "$work/printed"
diff "$work/shown" "$work/printed"

# With the original gone, the build can only use what was vendored.
go mod vendor
rm -r "$work/library"
go test -count=1 -mod=vendor ./...
go run -mod=vendor ./dropslow > "$work/after"
diff "$work/before" "$work/after"
