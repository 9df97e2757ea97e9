#!/bin/sh
# Builds the library for Go, and runs the Go tests against it.
set -e

stet build dispatcher.stet --lib c -o hosts/go/lib
cd hosts/go
go vet ./...
go test -race -count=1 ./...
