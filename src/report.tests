import ./district { District }
import ./planner { plan_runs }
import ./samples { crowded_district, district_of, three_towers, tower_row, with_tanker }

const start = time.Date { year: 2027, month: 1, day: 7 }

fn cells_of(printed: Str) -> List<List<Text>> {
  printed.replace(",", "").lines().map(line => line.words().map(word => Text(word)))
}

fn number(cell: Str) -> Int { cell.to_int() else panic("{cell} isn't a number") }

test "the printed liters add up, in each run, at each tower and in the totals" (seed: u64) {
  plan = plan_runs(crowded_district(seed))
  var loaded = 0, returned = 0, on_board = 0, by_name = Map<Text, Int>()
  for cells in cells_of(runs_table(plan, start))[1..] {
    match cells {
      [] => expect on_board == 0
      [_, _, _, _, _, "depot", liters, "loaded"] => {
        on_board = number(liters)
        loaded += on_board
      }
      [_, "depot", liters, "returned"] => {
        on_board -= number(liters)
        returned += number(liters)
      }
      else => {
        on_board -= number(cells[2])
        by_name.get_or_insert(cells[1], 0) += number(cells[2])
      }
    }
  }

  expect on_board == 0
  for index, cells in cells_of(tanks_table(plan, start))[1..] {
    expect number(cells[5]) == (by_name.get(cells[0]) else 0)
    expect number(cells[5]) == plan.deliveries(index).sum()
  }

  delivered = loaded - returned
  var totals = "Loaded {loaded} L = delivered {delivered} L + returned {returned} L.\n"
  if plan.district.stock is some(stock) {
    totals += "The depot has {stock - delivered} L left of {stock} L.\n"
  }

  expect fuel_totals(plan, start).replace(",", "") == totals
}

test "every risk is printed, and no other tower is called at risk" (seed: u64) {
  plan = plan_runs(crowded_district(seed))
  risks = risk.all(plan)
  warned =
    text(plan, risks, none, start).lines().filter(line => line.contains("may be at or below"))
  expect warned.map(line => Text(line.cut(' ').0)) == risks.map(found => "T{found.tower}")
  expect risks.all(found => not found.causes.is_empty())
}

test "no tank looks safer than it is" {
  rows = ["A,1000,100,0.99,,5.01,10,B\n", tower_row("B", 1000)]
  plan = plan_runs(District { ..district_of(rows, "depot,A,60"), stock: 800 })
  expect tanks_table(plan, start) == """
    Tower  Relays for  Burn/day  Reserve  Start  Delivered  End  Low if left
    A               1        51      100      0        800   99  Thu 7 Jan
    B               0        50      100  1,000          0  300  -

    """
}

test "a plan with no runs says so" {
  plan = plan_runs(three_towers(1000, 1000, 1000))
  expect text(plan, [], none, start)
    .starts_with("RUNS from Thu 7 Jan 2027 to Wed 20 Jan\n\nNone.\n")
}

test purpose {
  Stop { tower: 0, liters: 1500 }               => "needed"
  Stop { tower: 0, liters: 1500, top_up: 1500 } => "top-up"
  Stop { tower: 0, liters: 1500, top_up: 20 }   => "1,480 needed + 20 top-up"
}

test "every order, and nothing else, is followed by the advice to plan again" (seed: u64) {
  plan = plan_runs(crowded_district(seed))
  risks = risk.all(plan)
  to_order = order.needed(plan.district, risks)
  lines = text(plan, risks, to_order, start).lines()
  advice =
    "Plan again now with that as a --restock, since it may change the runs from the first day."
  expect lines.count(line => line == advice) == if to_order is none { 0 } else { 1 }
  for at in 1..lines.size {
    expect (lines[at] == advice) == lines[at - 1].starts_with("Order ")
  }
}
