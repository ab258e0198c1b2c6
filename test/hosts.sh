#!/bin/sh
# Builds the library for Go, and runs the Go tests. It runs in the package's folder.
set -eu

stet build connections.stet --lib c -o hosts/go/lib
cd hosts/go
go vet ./...

# Every test runs as it is. Beside that, all but those that call skipIfShort run with the race and
# pointer checks.
go test -count=1 ./... &
plain_job=$!
status=0
GOEXPERIMENT=cgocheck2 go test -race -short -count=1 ./... || status=$?
wait "$plain_job" || status=$?
[ "$status" -eq 0 ]

# The caller has to build in a module of its own too, from a vendored copy of the package.
package=$PWD
site=$(mktemp -d)
trap 'rm -rf "$site"' EXIT
cp booking/* "$site"
cd "$site"
go mod init example.com/site
go mod edit -require example.com/connections@v0.0.0 -replace "example.com/connections=$package"
go mod vendor
go test -mod=vendor .

# So does README.md's example, which has to print what README.md shows.
readme_block() { sed -n "/^\`\`\`$1\$/,/^\`\`\`\$/p" "$package/../../README.md" | sed '1d;$d'; }
mkdir example
readme_block go > example/main.go
go run -mod=vendor ./example > printed
readme_block text | diff - printed
