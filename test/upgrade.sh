#!/bin/sh
# Builds two releases of a program that adds this package. The compiler compares the second one's
# saved types with the first one's, which no test inside the package can see.
set -eu

work=$(mktemp -d)
trap 'rm -r "$work"' EXIT
mkdir -p "$work/runonce" "$work/app/src"
cp -R ./*.stet laws parts "$work/runonce"
cp package.stet "$work/app"
cd "$work/app"

cat > src/main.stet <<'END'
import bytes
import io
import json
import local/runonce { ClientRecord, Record, SavingClient, Server }
import ./money { Money }

fn main() {
  if not Env.args().is_empty() { save(Money { amount: 5 }) }
  show(json.decode<Record<Money>>(io.read("a")), json.decode<ClientRecord<Money>>(io.read("b")))
  show(
    bytes.try_decode<Record<Money>>(io.read("c")) else panic("the result can't be read"),
    bytes.try_decode<ClientRecord<Money>>(io.read("d")) else panic("the start can't be read"),
  )
}

fn save(money: Money) {
  var server = Server<Money, Int>.new(lease: 10m, random: Random.bytes(16))
  (session, opened) = server.open_session(Random.bytes(16))
  _ = server.apply(opened, Clock.monotonic())

  var client = SavingClient<Money>.new(session, Random.bytes(16))
  (id, start) = client.start(money)
  client.apply(start)
  (stamp, _) = client.retry(id) else panic("it isn't awaited")
  :execute(attempt) = server.begin(stamp, "pay", 1, Clock.monotonic()) else panic("it didn't run")
  result = attempt.record(money)
  io.save("a", json.encode(result))
  io.save("b", json.encode(start))
  io.save("c", bytes.encode(result))
  io.save("d", bytes.encode(start))
}

fn show(result: Record<Money>, start: ClientRecord<Money>) {
  if result is :completed(_, outcome) and start.change is :started(_, request) {
    Console.print("{outcome.reply.amount} {request.amount}")
  }
}
END

# Its arguments are what the release should print for each format, and then the release's own.
release_prints() {
  wanted=$(printf '%s\n%s' "$1" "$1")
  shift
  { printf 'import bytes { Bytes }\nimport json { Json }\n\n' && cat; } > src/money.stet
  stet accept
  printed=$(stet run src/main.stet -- "$@")
  if [ "$printed" != "$wanted" ]; then
    printf 'The release should have printed:\n%s\nIt printed:\n%s\n' "$wanted" "$printed"
    exit 1
  fi
}

stet add ../runonce local/runonce

release_prints '5 5' save <<'END'
pub data Money { amount: u32 }
pub Money is Bytes, Json { is_saved = true }
END

release_prints '500 500' <<'END'
pub data Money { amount: Int }
pub Money is Bytes, Json {
  is_saved = true
  version = 2
  fn upgrade(take old: MoneyV1) -> Money { Money { amount: Int(old.amount) * 100 } }
}

data MoneyV1 { amount: u32 }
pub MoneyV1 is Bytes, Json
END
