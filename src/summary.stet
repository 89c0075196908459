// What a run comes to: each press's work, the total that it shows, and each closed shift's figure.
import unicode
import ./shop { Shop }
import ./simulation { Simulation }

pub data Work { pressed: Int, lost: Int }

// The garments that a press has finished, and how many of them its crashes made it forget.
fn work_at(shop: Shop, number: Int) -> Work {
  Work {
    pressed: shop.pressed.subtotal(counter => counter.boot.press == number),
    lost: shop.lost.subtotal(counter => counter.boot.press == number),
  }
}

pub fn all_work(shop: Shop) -> Work {
  claim result.pressed - result.lost == shop.right_total()

  Work { pressed: shop.pressed.total(), lost: shop.lost.total() }
}

// The total that every press shows, or none if they differ or one is off.
pub fn agreed_total(shop: Shop) -> Int? {
  claim every total: Int {
    (result == total)
      == (shop.stations.has(1)
        and every number, _ in shop.stations { shop.total_at(number) == total })
  }

  total = try shop.total_at(1)
  if shop.stations.all((number, _) => shop.total_at(number) == total) { total } else { none }
}

// `final` is the figure that every press shows as final, or none if any press doesn't.
pub data ClosedShift { work: Work, final: Int? }

// One for each shift up to the last that was closed.
pub fn closed_shifts(shop: Shop) -> List<ClosedShift> {
  claim every index, row in result {
    if row.final is not none {
      every number, _ in shop.stations { shop.is_final_at(number, index + 1) }
    }
  }

  pressed = shop.pressed.totals_by_shift(shop.last_closed)
  lost = shop.lost.totals_by_shift(shop.last_closed)
  displays = shop.stations.keys().map(number => shop.final_figures_at(number))
  List.filled_by(shop.last_closed, index => ClosedShift {
    work: Work { pressed: pressed[index], lost: lost[index] },
    final: agreed_figure(displays, index),
  })
}

fn agreed_figure(displays: [List<Int>], index: Int) -> Int? {
  first = try displays.first()
  figure = try first.get(index)
  if displays.all(figures => figures.get(index) == figure) { figure } else { none }
}

// The first of a run's shifts that some press doesn't show as final, with the right figure.
pub fn first_wrong_shift(shop: Shop, shifts: Int) -> Int? {
  claim if result is none {
    every index in 0..shifts {
      every number, _ in shop.stations { shop.is_final_at(number, index + 1) }
    }
  }

  closed = closed_shifts(shop)
  for index in 0..shifts {
    is_right = closed.get(index) is some(row) and row.final == row.work.pressed - row.work.lost
    if not is_right { return index + 1 }
  }

  none
}

fn format_shifts(shop: Shop) -> Text {
  var rows: List<List<Text>> = [["shift", "pressed", "lost", "final"]]
  for index, shift in closed_shifts(shop) {
    final = shift.final.map(figure => "{figure}") else "-"
    rows.push(["{index + 1}", "{shift.work.pressed}", "{shift.work.lost}", final])
  }

  unicode.format_table(rows, [:right; 4])
}

pub fn format(shop: Shop) -> Text {
  var rows: List<List<Text>> = [["press", "epoch", "pressed", "lost", "shows"]]
  for number, station in shop.stations {
    work = work_at(shop, number)
    shown = shop.total_at(number).map(total => "{total}") else "off"
    rows.push(["{number}", "{station.stored.epoch}", "{work.pressed}", "{work.lost}", shown])
  }

  verdict = match agreed_total(shop) {
    some(total) => "Every press shows {total}."
    none => "Not every press shows the same total."
  }

  all = all_work(shop)
  unicode.format_table(rows, [:right; 5])
    + (if shop.last_closed > 0 { "\n{format_shifts(shop)}" } else { "" })
    + "\nGarments: {all.pressed} pressed, {all.lost} lost in crashes.\n{verdict}"
}

pub fn format_faults(run: Simulation) -> Text {
  traffic = run.network.traffic
  "Messages: {traffic.sent} sent, {traffic.lost} lost, {traffic.repeated} repeated.\n"
    + "Crashes: {run.crashes}, including {run.startup_crashes} during startup."
}
