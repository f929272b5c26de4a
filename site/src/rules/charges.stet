// Charges each command its time, and shares that among its rows.
import ./log { Log, Millis, end_of, is_joined, rows_agree, start_of }

// A row's part of the gap before its command, which has the rows from `start` up to `end`.
pub data Share { start: Size, end: Size, work: Millis, between: Millis, idle: Millis }

// The time between the row at `position` and the one before it.
pub spec fn gap_before(log: Log, position: Int) -> Int {
  if not 0 < position < log.rows.size { return 0 }
  log.rows[position].at - log.rows[position - 1].at
}

// How long the command that starts at this row took. That's its last row's duration if there is
// one, but never more than the time since the command before.
pub spec fn time_taken(log: Log, start: Size) -> Int {
  if start >= log.rows.size { return 0 }
  duration = log.rows[end_of(log.rows, start) - 1].duration else return gap_before(log, start)
  min(duration, gap_before(log, start))
}

// What the command that starts at this row is charged.
pub spec fn charge(log: Log, start: Size, idle_limit: Int) -> Int {
  if time_taken(log, start) > idle_limit { 0 } else { time_taken(log, start) }
}

// The rest of the gap before this row. Within a command there's no gap, so there's none left over.
pub spec fn left_over(log: Log, position: Size, idle_limit: Int) -> Int {
  gap_before(log, position) - charge(log, position, idle_limit)
}

// What's left over is an idle gap if it's over the limit, and otherwise time between commands.
pub spec fn idle_before(log: Log, position: Size, idle_limit: Int) -> Int {
  rest = left_over(log, position, idle_limit)
  if rest > idle_limit { rest } else { 0 }
}

pub spec fn between_before(log: Log, position: Size, idle_limit: Int) -> Int {
  rest = left_over(log, position, idle_limit)
  if rest > idle_limit { 0 } else { rest }
}

// One of `count` equal parts, of which the earliest take the odd milliseconds.
pub spec fn equal_part(whole: Int, count: Int, index: Int) -> Int {
  opaque

  claim if whole >= 0 { 0 <= result <= whole }
  claim if count == 1 and index == 0 { result == whole }

  if not 0 <= index < count { return 0 }
  whole / count + if index < whole % count { 1 } else { 0 }
}

spec fn is_fair(log: Log, idle_limit: Int, position: Size, share: Share) -> Bool {
  position < log.rows.size
    and share.start == start_of(log.rows, position)
    and share.end == end_of(log.rows, position)
    and share.between == between_before(log, position, idle_limit)
    and share.idle == idle_before(log, position, idle_limit)
    and share.work == equal_part(
      charge(log, share.start, idle_limit),
      share.end - share.start,
      position - share.start,
    )
}

// A command is stamped when it finishes, so it took the time since the one before, unless its
// duration is shorter. If it took longer than `idle_limit` there was a break, even with the tool in
// hand, and none of it is charged.
pub fn of(log: Log, idle_limit: Millis) -> List<Share> {
  claim never panics
  claim terminates
  claim result.size == log.rows.size
  claim every i, share in result { is_fair(log, idle_limit, i, share) }
  claim add_up(log, idle_limit, result)
  claim result.sum(share => share.work + share.between + share.idle)
    == log.rows[log.rows.size - 1].at - log.rows[0].at

  var shares = List<Share>()
  while shares.size < log.rows.size {
    decreases log.rows.size - shares.size

    // Each turn shares out one whole command, and leaves the earlier ones adding up.
    invariant add_up(log, idle_limit, shares)
    invariant shares.size <= log.rows.size and not is_joined(log.rows, shares.size)
    invariant shares.sum(share => share.work + share.between + share.idle)
      == log.rows[max(shares.size - 1, 0)].at - log.rows[0].at

    (start, end) = (shares.size, log.end_of_command(shares.size))
    gap = if start == 0 { 0 } else { log.rows[start].at - log.rows[start - 1].at }
    taken = min(log.rows[end - 1].duration else gap, gap)
    work = if taken > idle_limit { 0 } else { taken }
    idle = if gap - work > idle_limit { gap - work } else { 0 }
    prove every i in start..end { log.rows[i].at == log.rows[start].at }
    own = split(start, end, work, gap - work - idle, idle)
    shares.extend(own)
  }

  shares
}

// Each command's shares add up to exactly what it's charged.
spec fn add_up(log: Log, idle_limit: Int, shares: [Share]) -> Bool {
  every share in shares {
    share.start <= share.end <= shares.size
      and shares[share.start..share.end].sum(other => other.work)
        == charge(log, share.start, idle_limit)
  }
}

// Returns the shares of one command.
fn split(start: Size, end: Size, work: Millis, between: Millis, idle: Millis) -> List<Share> {
  require start < end
  claim result.size == end - start
  claim every i, share in result {
    share == Share {
      start,
      end,
      work: equal_part(work, end - start, i),
      between: if i == 0 { between } else { 0 },
      idle: if i == 0 { idle } else { 0 },
    }
  }

  claim result.sum(share => share.work) == work
  claim result.sum(share => share.work + share.between + share.idle) == work + between + idle

  (count, even, odd) = (end - start, work / (end - start), work % (end - start))
  var shares = List<Share>()
  for i in 0..count {
    invariant shares.sum(share => share.work) == i * even + min(i, odd)

    shares.push(Share {
      start,
      end,
      work: if i < odd { even + 1 } else { even },
      between: if i == 0 { between } else { 0 },
      idle: if i == 0 { idle } else { 0 },
    })
  }

  shares
}
