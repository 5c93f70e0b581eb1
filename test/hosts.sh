#!/bin/sh
# Builds the library for Go, and runs the Go tests. It runs in the package's folder.
set -e

stet build yogurtshelf.stet --lib c -o go/lib
cd go
go vet ./...

# cgocheck2 checks that all the Go memory that the library is given has been pinned.
GOEXPERIMENT=cgocheck2 go test -count=1 ./...
