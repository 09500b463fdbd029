#!/bin/sh
# Uses the library from a new project. It runs in an empty folder.
set -eu

project=$(cd "$(dirname "$0")/.." && pwd)
ln -s "$project" runs

stet new caller tool empty
cd caller
stet add ../runs/src desk/ledgers
