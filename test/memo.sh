#!/bin/sh
# Gives deposits an optional memo in a copy of the demos, as someone who starts from them might.
set -eu

work=$(mktemp -d)
trap 'rm -r "$work"' EXIT
cp -R ./*.stet demo parts saved "$work"
cd "$work"

change_bank() {
  sed "$1" demo/bank.stet > changed
  if cmp -s changed demo/bank.stet; then
    echo "This changed nothing: $1"
    exit 1
  fi
  mv changed demo/bank.stet
}

change_bank 's/^pub data Deposit { amount: u32 }/pub data Deposit { amount: u32, memo: Text? = none }/'

stet test demo --only "first release"
stet test demo --only "differs in any field"
