#!/bin/sh
# On 138,864 edges, a thousand revisions and then a query take about as long as that query does
# after a switch. Copying the graph or searching it for each revision would take many times longer.
set -eu

scratch=$(mktemp -d)
trap 'rm -rf "$scratch"' EXIT
stet build bench/revisions.stet -o "$scratch/revisions"
"$scratch/revisions" 264
