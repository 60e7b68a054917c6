#!/bin/sh
# test/large_customer.py with recalls of 50,000 and 100,000 certificates, which takes over a minute.
# Run it in an empty folder, with PROGRAM and PORT set.
exec "$(dirname "$0")/../test/large_customer.py" 50000
