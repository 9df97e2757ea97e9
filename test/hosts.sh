#!/bin/sh
# Builds the library for Go, and runs the Go tests and README.md's example against it.
set -e
top=$PWD

stet build dispatcher.stet --lib c -o hosts/go/lib
cd hosts/go
go vet ./...
go test -race -count=1 ./...

# Prints README.md's block of code in one language.
readme_block() { sed -n '/^```'"$1"'$/,/^```$/p' "$top/README.md" | grep -v '^```'; }

# The example runs from a module of its own, as a user's would.
module=$(mktemp -d)
trap 'rm -rf "$module"' EXIT
cd "$module"
go mod init mapathon
go mod edit -require=dispatcher@v0.0.0 -replace=dispatcher="$top/hosts/go"
readme_block go > main.go
go run . > printed.txt
readme_block text | diff - printed.txt
