#!/bin/sh
# Builds the library for Go, and runs the Go package's tests. It runs in the project's folder.
set -eu

stet build --lib c trays.stet -o hosts/go/lib
cd hosts/go
go vet ./...
GOEXPERIMENT=cgocheck2 go test -count=1 ./...
