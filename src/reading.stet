// Reads events from the disk, and gives each in turn with its verdict.
part of event_log

type Rows = store.Iter<Key, Event, store.OnDisk>

// Whether a walk has just these rows left to give, from the one at `start` on.
spec fn are_left(rows: Rows, entries: [(Key, Event)], start: Int) -> Bool {
  opaque
  rows.plan.is_exact
    and not rows.plan.is_reversed
    and not rows.plan.is_limited
    and 0 <= start <= entries.size
    and (every i in 0..entries.size, j in i + 1..entries.size { entries[i].0 < entries[j].0 })
    and (every i in start..entries.size {
      rows.rows_left().get(entries[i].0) == some(entries[i].1)
    })
    and every key: Key {
      if rows.rows_left().has(key) {
        any i in start..entries.size { entries[i].0 == key }
      }
    }
}

fn next_event(
  edit rows: Rows,
  entries: ProofOnly<List<(Key, Event)>>,
  start: ProofOnly<Position>,
) -> Event? {
  proved require are_left(rows, entries, start.at)
  claim (result is none) == (start.at == entries.size)
  claim if result is some(event) { event == entries[start.at].1 }
  claim are_left(rows, entries, if result is none { start.at } else { start.at + 1 })

  rows.next()?.value()
}

spec data Position { at: Int }

// `ready` is the events that have been judged, but not yet given.
pub type Reading {
  rows: Rows,
  entries: ProofOnly<List<(Key, Event)>>,
  pub readonly catalog: read Catalog,
  judge: Judge,
  ready: Deque<Judged> = Deque(),
}
  claim @judge.log == @entries.map(entry => entry.1)
  claim are_left(@rows, @entries, @judge.taken())
  claim @ready.size <= @judge.done.size
  claim judges(
    @ready.items(),
    @judge.log,
    @judge.done.size - @ready.size,
    @judge.done.size,
    @catalog,
  )

  // Every report and explanation reads through one of these, so none holds more events than this.
  claim @judge.waiting.size <= 5_000 and @ready.size + @judge.waiting.size <= 5_001

// All the events that it reads, and how many of them it has given.
pub spec fn Reading.log(self) -> [Event] { @judge.log }
pub spec fn Reading.given(self) -> Int { @judge.done.size - @ready.size }

fn Reading.new(
  take rows: Rows,
  entries: ProofOnly<List<(Key, Event)>>,
  catalog: Catalog,
) -> Reading {
  proved require are_left(rows, entries, 0)
  claim result.log() == entries.map(entry => entry.1)
  claim result.given() == 0 and identical(result.catalog, catalog)

  Reading { rows, entries, catalog, judge: Judge(proof_only(entries.map(entry => entry.1))) }
}

pub Reading is Iterator {
  fn next(edit self) -> Judged? {
    claim identical(@log(), (old self).log()) and identical(@catalog, old @catalog)
    claim (result is none) == ((old self).given() == @log().size)
    claim @given() == (old self).given() + if result is none { 0 } else { 1 }
    claim if result is some(judged) {
      judged.event == @log()[@given() - 1] and is_judged_right(judged, @log(), @catalog)
    }

    while @ready.is_empty() {
      invariant @judge.done.size - @ready.size == (old self).given()

      event = next_event(edit @rows, @entries, proof_only(Position { at: @judge.taken() })) else {
        @ready = Deque.of(@judge.finish(@catalog))
        break
      }

      @ready = Deque.of(@judge.add(event, @catalog))
    }

    @ready.pop_front()
  }
}
