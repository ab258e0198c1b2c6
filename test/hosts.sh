#!/bin/sh
# Builds the library for Go, and runs the Go tests. It runs in the package's folder.
set -eu

stet build connections.stet --lib c -o hosts/go/lib
cd hosts/go
go vet ./...
GOEXPERIMENT=cgocheck2 go test -race -count=1 ./...
