#!/bin/sh
# Builds the library, and runs the Go tests against it. It runs in the package's folder.
set -eu

stet build apparatus.stet --lib c -o hosts/go/apparatus/native
cd hosts/go
go vet ./...
go test ./...
