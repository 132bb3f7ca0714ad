#!/bin/sh
# Gives deposits an optional memo in a copy of the demos, as someone who starts from them might.
set -eu

work=$(mktemp -d)
trap 'rm -r "$work"' EXIT
cp -R ./*.stet demo laws parts saved tests "$work"
cd "$work"

change_bank() {
  sed "$1" demo/bank.stet > changed
  if cmp -s changed demo/bank.stet; then
    echo "This changed nothing: $1"
    exit 1
  fi
  mv changed demo/bank.stet
}

change_bank 's/^pub data Deposit { amount: u32 }/pub data Deposit { amount: u32, memo: Text? = none }/'
if report=$(stet check demo/bank.stet 2>&1) || ! echo "$report" | grep -q 'error: .*memo'; then
  printf "The bank shouldn't build until it says how a memo counts:\n%s\n" "$report"
  exit 1
fi

# Do as the comment on Deposit.contents says, with the sample between its fences.
awk '$0 == "// ```" { inside = !inside; next } inside { sub("^//", " "); print }' demo/bank.stet > sample
if [ ! -s sample ]; then
  echo "The comment on Deposit.contents has no sample between fences."
  exit 1
fi

change_bank 's/^  Deposit { amount } = self/  Deposit { amount, memo } = self/'
change_bank '/^  bytes.encode(FirstDeposit { amount })$/{
  r sample
  d
}'

cat >> demo/payer.tests <<'END'

test "the first release's pending deposit is refused with another amount, or with a memo"
    with Fs, Disk, FileInfo, FileControl = FakeDisk.new(), Log = FakeLog.new() {
  write_first_logs(payer_count: 4, bank_count: 3)
  var branch = Bank.open("data/bank")
  var payer = Payer.open("data/payer", edit branch)
  (stamp, _) = payer.client.retry(payer.client.pending()[0]) else panic("it isn't awaited")
  for other in [Deposit { amount: 6 }, Deposit { amount: 5, memo: "rent" }] {
    expect branch.receive(connection, stamp, other) == [(connection, :refused(:different_contents))]
  }

  payer.pay_all(edit branch)
  expect branch.balance == 100 and payer.progress.paid == 100
}
END

stet test demo --only "first release"
stet test demo --only "differs in any field"
