#!/bin/sh
# The proofs are about one client, Server or Attempt. A user who could copy or forge one could use a
# number twice or run a request twice, and one who got a session's token could use that session,
# so each of these programs has to be refused.
set -eu

mkdir -p tmp/misuse
trap "rm -r tmp/misuse" EXIT
program=tmp/misuse/misuse.stet

check() {
  printf 'import runonce { Attempt, Client, RunningRequest, SavingClient, Server, SessionId }\n%s\n' "$1" > "$program"
  stet check "$program" 2>&1
}

refused() {
  if report=$(check "$2") || ! echo "$report" | grep -q "error: $1:"; then
    printf 'This should have been refused with %s:\n%s\n%s\n' "$1" "$2" "$report"
    exit 1
  fi
}

for type in 'Client<Int>' 'SavingClient<Int>' 'Server<Int, Int>' Attempt; do
  check "pub fn hand_on(take value: $type) -> $type { value }"
  refused unmet-trait "pub fn duplicate(value: $type) -> $type { copy value }"
done

refused private-field 'pub fn forge(a: Attempt) -> Attempt { Attempt { stamp: a.stamp, digest: a.digest, server: [0; 16], number: 1 } }'
refused private-field 'pub fn relabel(edit a: Attempt, b: Attempt) { a.stamp = b.stamp }'
refused private-field 'pub fn relabel(edit a: Attempt, b: Attempt) { a.digest = b.digest }'
refused private-field 'pub fn rehome(edit client: Client<Int>, id: SessionId) { client.session = id }'
refused private-field 'pub fn rehome(edit client: SavingClient<Int>, id: SessionId) { client.session = id }'

check 'pub fn waiters(entry: RunningRequest) -> Int { entry.waiter_count }'
refused unknown-member 'pub fn session(entry: RunningRequest) -> SessionId { entry.id.session }'
refused unknown-member 'pub fn session(entry: RunningRequest) -> SessionId { entry.session }'
refused unknown-member 'pub fn token(entry: RunningRequest) -> [u8; 16] { entry.token }'
