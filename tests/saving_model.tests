// Runs a saving client beside a model of the rules in NOTES.md, which uses plain lists, while its
// records are saved, applied, withdrawn, compacted and lost in any order.
import random
import runonce { ClientRecord, RequestId, SavingClient, Sequence }
import ./helpers { fixed_session }

data Change { is_start: Bool, sequence: Sequence, contents: Text }
data Made { change: Change, record: ClientRecord<Text> }

fn has_change(changes: [Change], is_start: Bool, sequence: Int) -> Bool {
  changes.any(change => change.is_start == is_start and change.sequence == sequence)
}

fn unfinished(changes: [Change]) -> List<Change> {
  changes
    .filter(change => change.is_start and not has_change(changes, false, change.sequence))
    .sorted_by(change => change.sequence)
}

fn highest(changes: [Change]) -> Int { changes.map(change => Int(change.sequence)).max() else 0 }

fn id_of(sequence: Sequence) -> RequestId { RequestId { session: fixed_session, sequence } }

type World {
  rng: random.Rng,
  client: SavingClient<Text>,
  disk: List<ClientRecord<Text>> = [],
  unsaved: List<Made> = [],
  unapplied: List<Made> = [],
  spent: List<ClientRecord<Text>> = [],        // Applied, withdrawn, or made by an earlier client.
  old_records: List<ClientRecord<Text>> = [],  // Applied, and perhaps since deleted.

  // The model, which never forgets a change.
  applied: List<Change> = [],
  next: Int = 1,

  // What a server could have heard, from any of the clients.
  stamped: Map<Int, Text> = Map(),
  acknowledged: Int = 1,
}

fn World.under_way(self) -> List<Change> { (@unsaved + @unapplied).map(made => made.change) }

fn World.start(edit self, contents: Str) {
  (id, record) = @client.start(contents)
  expect id == id_of(@next)
  @unsaved.push(Made { change: Change { is_start: true, sequence: @next, contents }, record })
  @next += 1
}

fn World.finish(edit self) {
  awaited = unfinished(@applied)
  sequence: Sequence = if @rng.below(4) > 0 and @rng.choice(awaited) is some(chosen) {
    chosen.sequence
  } else {
    1 + @rng.below(@next)
  }

  answer = @client.finish(id_of(sequence))
  if awaited.first_where(change => change.sequence == sequence) is some(start)
      and not has_change(@under_way(), false, sequence) {
    (request, record) = answer else panic("the request wasn't finished")
    expect request == start.contents
    @unsaved.push(Made { change: Change { ..start, is_start: false }, record })
  } else {
    expect answer is none
  }
}

fn World.end_save(edit self, is_saved: Bool) {
  if @unsaved.is_empty() { return }
  made = @unsaved.swap_remove(@rng.below(@unsaved.size))
  if is_saved {
    @disk.push(made.record)
    @unapplied.push(made)
  } else {
    @client.withdraw(made.record)
    @spent.push(made.record)
  }
}

fn World.apply(edit self) {
  if @unapplied.is_empty() { return }
  made = @unapplied.swap_remove(@rng.below(@unapplied.size))
  @client.apply(made.record)
  @applied.push(made.change)
  @spent.push(made.record)
  @old_records.push(made.record)
}

// Some old records are left beside the snapshot.
fn World.compact(edit self) {
  @client.end_rebuild()
  snapshot = @client.snapshot()
  expect snapshot.size <= 2 * unfinished(@applied).size + @under_way().size + 1

  @disk = snapshot + @unapplied.map(made => made.record)
  for record in copy @old_records {
    if @rng.below(8) == 0 { @disk.push(record) }
  }

  @old_records.extend(snapshot)
  @spent.extend(snapshot)
}

fn World.crash(edit self) {
  @applied.append(@unapplied.map(made => made.change))
  @spent.append((@unsaved + @unapplied).map(made => made.record))
  @unsaved = []
  @unapplied = []
  @next = highest(@applied) + 1

  var records = @disk + @disk.first_items(@rng.below(4))
  @rng.shuffle(edit records)
  @client = SavingClient.new(fixed_session, Random.bytes(16))
  for record in records { @client.apply(record) }
}

fn World.expect_agreement(self) {
  awaited = unfinished(@applied)
  var lowest = highest(@applied) + 1
  for change in awaited + @under_way() { lowest = min(lowest, change.sequence) }

  expect @client.pending() == awaited.map(change => id_of(change.sequence))
  expect @client.acknowledgment().lowest_awaited == lowest
  for change in awaited {
    expect @client.retry(id_of(change.sequence)) is some((stamp, contents))
      and stamp.lowest_awaited == lowest
      and contents == change.contents
  }
}

// Going only by what was sent and what was saved: no number is stamped with two requests or after
// it's acknowledged, and no saved start is acknowledged before its finish is saved.
fn World.expect_no_harm(edit self) {
  @acknowledged = max(@acknowledged, @client.acknowledgment().lowest_awaited)
  for sequence in 1..=@next {
    (_, contents) = @client.retry(id_of(sequence)) else continue
    expect sequence >= @acknowledged
    expect @stamped.get_or_insert(sequence, contents) == contents
  }

  for start in unfinished(@applied + @unapplied.map(made => made.change)) {
    expect start.sequence >= @acknowledged
  }
}

test "a saving client agrees with the model, through crashes and snapshots" (seed: Int) {
  var world = World {
    rng: random.new(seed),
    client: SavingClient.new(fixed_session, Random.bytes(16)),
  }

  for step in 0..200 {
    match world.rng.below(30) {
      0 => world.crash()
      1 => world.compact()
      2..=5 => world.start("request {step}")
      6..=11 => world.finish()
      12..=17 => world.end_save(is_saved: true)
      18..=19 => world.end_save(is_saved: false)
      20..=22 => if world.rng.choice(world.spent) is some(record) { world.client.withdraw(record) }
      23 => if world.rng.choice(world.old_records) is some(record) { world.client.apply(record) }
      else => world.apply()
    }

    world.expect_agreement()
    world.expect_no_harm()
  }
}
