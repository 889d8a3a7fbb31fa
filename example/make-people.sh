#!/bin/sh
# Prints 100,000 records in people.layout. Every 25,000th has a balance that isn't a number.
set -e
awk 'BEGIN {
  for (id = 1; id <= 100000; id++)
    printf "%06d%-40s%9s%8s\n", id, "Person " id, id % 25000 ? id % 977 : "n/a", ""
}'
