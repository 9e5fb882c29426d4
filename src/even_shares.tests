// How a school's transfers share its bulk speed, and its slowed sessions the slow speed.
import net
import tasks
import server/scenarios
import ./amounts { Speed }
import ./plan { PlanFile }
import ./samples { example_plan }
import ./scenes { ask, filler, pair, seconds_to_receive, send, set_clock, with_example, with_relay }
import ./sockets { open_session, open_transfer, read_for, write_filler }

with scenarios

test "a school's transfers share its speed evenly, and don't touch another school's" {
  with_relay(() => {
    set_clock("2027-03-01T23:00:00-05:00")
    transfers = [("iqaluit", 5_000), ("iqaluit", 15_000), ("arviat", 5_000)]
    for i, (school, size) in transfers {
      pair("room-{i}", school, "bulk library {size}", "server-{i}", "library")
    }

    seconds = tasks.map_index(3, i => {
      send("server-{i}", filler(transfers[i].1))
      seconds_to_receive("room-{i}", transfers[i].1)
    })

    expect seconds == [10, 20, 5]
  })
}

// Sends that much, reads to the end, and returns how many seconds that took.
fn exchange(end: net.Conn, size: Size) -> Int {
  began = Clock.monotonic()
  _ = tasks.all(
    () => { expect read_for(end, 2m).1 == :clean },
    () => {
      write_filler(end, size)
      Net.shutdown(end)
    },
  )

  (Clock.monotonic() - began + 500ms).seconds()
}

test "a download beside a two-way transfer ends when the school was told that it would" {
  with_example(() => {
    (room, server) = open_transfer(15_000_000)
    (other_room, other_server) = open_transfer(40_000_000)
    set_clock("2027-03-01T23:00:00-05:00")
    told = ask("arviat", "TRANSFERS").lines()[1..].map(line => Text(line.last_bytes(14)))
    expect told == ["23:00:31-05:00", "23:00:56-05:00"]  // Each is rounded up.

    jobs = [
      (room.id(), 0),
      (server.id(), 15_000_000),
      (other_room.id(), 20_000_000),
      (other_server.id(), 20_000_000),
    ]
    seconds = tasks.map(jobs, ((end, size)) => exchange(end, size))
    expect seconds[0] == 30 and max(seconds[2], seconds[3]) == 55
  })
}

// All but a trickle always have bytes to send.
type Habit = small_writes | large_writes | upload | two_way | acknowledged | trickle

// Writes that much at a time, with a rest between, until it has sent `total` or is canceled.
fn keep_sending(end: net.Conn, total: Size, size: Size, rest: Duration) {
  for _ in 0..total.ceil_div(size) {
    if net.write_counted(end, filler(size), forever).0 is not :sent { return }
    if rest > 0s and tasks.sleep(rest) is not :woke { return }
  }
}

fn behave(habit: Habit, classroom: net.Conn, server: net.Conn, plenty: Size) {
  _ = tasks.all(
    () => match habit {
      :small_writes => keep_sending(server, plenty, 1_400, 0s)
      :large_writes | :two_way | :acknowledged => keep_sending(server, plenty, plenty, 0s)
      :trickle => keep_sending(server, plenty, 10, 1s)
      :upload => {}
    },
    () => match habit {
      :upload | :two_way => keep_sending(classroom, plenty, plenty, 0s)
      :acknowledged => keep_sending(classroom, plenty, 1, 500ms)
      :small_writes | :large_writes | :trickle => {}
    },
    () => read_for(classroom, 1m),
    () => read_for(server, 1m),
  )
}

// Starts them all at once, and compares what they've carried after 30 seconds.
fn expect_even_shares(speed: Speed, habits: [Habit]) {
  scenes.with_plan(PlanFile { ..example_plan(), bulk_bytes_per_second: speed }, () => {
    ends = habits.map(_ => open_transfer(1))
    set_clock("2027-03-01T23:00:00-05:00")
    share = 30 * speed / habits.count(habit => habit != :trickle)
    listing = tasks.cancel_when(
      () => {
        scenarios.wait(30s)
        ask("arviat", "TRANSFERS")
      },
      () => tasks.each_index(habits.size, i => behave(habits[i], ends[i].0, ends[i].1, 2 * share)),
    )

    for i, line in listing.lines()[1..] {
      carried = line.words().get(2)?.to_int() else panic("{line} has no count")
      if habits[i] != :trickle { expect (carried - share).abs() <= share / 25 }
    }
  })
}

test "transfers get even shares of all the speed, whatever their habits" (habits: [Habit; 4]) {
  set_time_limit(120s)
  expect_even_shares(5_000, [Habit.large_writes] + habits)
}

test "two downloads share the example's speed, however their servers write" {
  expect_even_shares(1_000_000, [:small_writes, :large_writes])
}

test "a hundred transfers get even shares too" {
  expect_even_shares(200_000, List.filled_by(100, i => Habit.all[i % Habit.all.size]))
}

test "a run of small transfers doesn't keep out a large one" {
  with_example(() => {
    set_clock("2027-03-01T23:00:00-05:00")
    (classroom, server) = open_transfer(5_000_000)
    small = List.filled_by(200, _ => open_transfer(50_000))
    (count, _) = tasks.cancel_when(
      () => read_for(classroom, 8s),
      () => {
        write_filler(server, 5_000_000)
        tasks.each_index(small.size, max_tasks: 4, i => {
          keep_sending(small[i].1, 50_000, 50_000, 0s)
          Net.shutdown(small[i].1)
          _ = read_for(small[i].0, 1m)
        })
      },
    )

    // There are five at a time, so its share of the 8 MB is 1.6.
    expect count >= 1_500_000
  })
}

test "slowed sessions get even shares, whether one end sends or both do" {
  with_example(() => {
    expect ask("arviat", "BOOK rest teacher 2027-03-31T09:00:00-04:00 50 124916000000") == "OK"
    expect scenes.left("arviat", "today") == 4_000_000
    (tab, site) = open_session("browsing library")
    (other_tab, other_site) = open_session("browsing library")
    (_, arrived) = tasks.all(() => write_filler(site, 4_000_000), () => read_for(tab, 2s))
    expect arrived == (4_000_000, :open)

    senders = [site.id(), other_site.id(), other_tab.id()]
    readers = [tab.id(), other_tab.id(), other_site.id()]
    counts = tasks.cancel_when(
      () => tasks.map(readers, end => read_for(end, 30s).0),
      () => tasks.each_index(senders.size, i => keep_sending(senders[i], 10_000_000, 65_536, 0s)),
    )

    for carried in [counts[0], counts[1] + counts[2]] { expect 456_000 <= carried <= 504_000 }
  })
}
