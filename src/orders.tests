import tasks
import server/scenarios { anonymous, kill, start, wait }
import ./main { march, play }
import ./parts
import ./shop {
  Shop, closing, estimate, finishes, numbers, open_shop, order, part_id, set_daily_hours,
  set_part_hours,
}
import ./queue

with scenarios

test "orders join the back of the queue, and their dates follow the shop's hours" {
  play(() => {
    Shop { lead, ann, bo, .. } = open_shop()
    expect order(ann, "Housing", 3) == 1 and order(bo, "Bracket", 2, quantity: 7) == 2
    expect finishes(ann) == [2, 8]
    expect bo.send(Server.queue.list()).map(job => job.days_late) == [0, 6]

    _ = lead.send(closing(march(2), march(3)))
    expect finishes(ann) == [4, 10]
    set_daily_hours(lead, 16)
    expect finishes(ann) == [1, 5]
  })
}

test "a quote gives the day that the order then gets" {
  play(() => {
    Shop { ann, bo, .. } = open_shop()
    _ = order(ann, "Housing", 3)
    expect bo.send(Server.orders.quote(part_id(bo, "Grille"), 4))
      == Quote { hours: 32, finish: march(8) }
    _ = order(bo, "Grille", 9, quantity: 4)
    expect finishes(bo) == [2, 8]
  })
}

test "waiting jobs follow a change to their part's hours" {
  play(() => {
    Shop { lead, ann, .. } = open_shop()
    _ = (order(ann, "Bracket", 9, quantity: 2), order(ann, "Grille", 9))
    set_part_hours(lead, "Bracket", 12)
    expect finishes(ann) == [3, 4]
  })
}

test "an order is refused for a day that has passed, a retired part or a visitor" {
  play(() => {
    Shop { lead, ann, .. } = open_shop()
    wait(24h)
    expect order(ann, "Grille", 1) fails e and e.message == "That day has already passed."
    _ = order(ann, "Grille", 2)

    grille = part_id(lead, "Grille")
    lead.send(Server.parts.set_retired(grille, true))
    expect order(ann, "Grille", 9) fails e and e.message == "The shop no longer makes that part."
    expect anonymous()
        .send(Server.orders.place(Order { part_id: grille, need_by: march(9) })) fails e
      and e.kind is :signed_out
    expect numbers(ann) == [1]
  })
}

test "neither an order nor the lead can make the queue more than two years long" {
  play(() => {
    Shop { lead, ann, .. } = open_shop()
    _ = (order(ann, "Housing", 9, quantity: 99), order(ann, "Housing", 9, quantity: 99))
    expect order(ann, "Housing", 9, quantity: 99) fails e and e.message.contains("two years")
    expect set_daily_hours(lead, 4) fails e and e.message.contains("two years")

    expect set_part_hours(lead, "Housing", 500) fails e and e.message.contains("two years")
  })
}

test "an order can be for exactly two years ahead, and the queue exactly two years long" {
  play(() => {
    Shop { lead, ann, .. } = open_shop()
    last_day = Date { year: 2029, month: 2, day: 26 }
    housings = Order { part_id: part_id(ann, "Housing"), quantity: 99, need_by: last_day }
    a_day_later = Order { ..housings, need_by: Date { ..last_day, day: 27 } }
    expect ann.send(Server.orders.place(a_day_later)) fails e
      and e.message == "Choose a day within the next two years."
    for quantity in [99, 99, 62] {
      _ = ann.send(Server.orders.place(Order { ..housings, quantity }))
    }

    expect ann.send(Server.queue.list())[2].finish == Date { ..last_day, day: 23 }

    too_long = "That would make the queue more than two years long."
    expect order(ann, "Grille", 31) fails e and e.message == too_long
    expect estimate(lead, 3, 992.01) fails e and e.message == too_long
    expect ann.send(Server.queue.list())[2].hours_left == 992
  })
}

test "people who order at the same time each get a place of their own" {
  play(() => {
    simulate(only: [], () => {
      Shop { ann, bo, cy, .. } = open_shop()
      designers = [copy ann, bo, cy]
      placed = tasks.map_index(3, i => order(designers[i], "Grille", 9))
      expect placed.sorted() == [1, 2, 3] and numbers(ann) == [1, 2, 3]
    })
  })
}

test "an order is placed once, even if it's sent again after the server is killed" {
  play(() => {
    Shop { ann, .. } = open_shop()
    placing = Server.orders.place(Order { part_id: part_id(ann, "Grille"), need_by: march(9) })
    same_call = ann.with_header("idempotency-key", "k1")
    _ = same_call.send(placing)
    kill()
    start([])
    expect same_call.send(placing) == 1 and numbers(ann) == [1]
  })
}
