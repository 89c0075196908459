// What a run comes to: each press's work, and the total that it shows.
import unicode
import ./shop { Shop }
import ./simulation { Simulation }

pub data Work { pressed: Int, lost: Int }

// The garments that a press has finished, and how many of them its crashes made it forget.
fn work_at(shop: Shop, number: Int) -> Work {
  Work {
    pressed: shop.pressed.subtotal(counter => counter.boot.press == number),
    lost: shop.lost.subtotal(counter => counter.boot.press == number),
  }
}

pub fn all_work(shop: Shop) -> Work {
  claim result.pressed - result.lost == shop.right_total()

  Work { pressed: shop.pressed.total(), lost: shop.lost.total() }
}

// The total that every press shows, or none if they differ or one is off.
pub fn agreed_total(shop: Shop) -> Int? {
  claim every total: Int {
    (result == total)
      == (shop.stations.has(1)
        and every number, _ in shop.stations { shop.total_at(number) == total })
  }

  total = try shop.total_at(1)
  if shop.stations.all((number, _) => shop.total_at(number) == total) { total } else { none }
}

pub fn format(shop: Shop) -> Text {
  var rows: List<List<Text>> = [["press", "epoch", "pressed", "lost", "shows"]]
  for number, station in shop.stations {
    work = work_at(shop, number)
    shown = shop.total_at(number).map(total => "{total}") else "off"
    rows.push(["{number}", "{station.stored.epoch}", "{work.pressed}", "{work.lost}", shown])
  }

  verdict = match agreed_total(shop) {
    some(total) => "Every press shows {total}."
    none => "Not every press shows the same total."
  }

  all = all_work(shop)
  unicode.format_table(rows, [:right; 5])
    + "\nGarments: {all.pressed} pressed, {all.lost} lost in crashes.\n{verdict}"
}

pub fn format_faults(run: Simulation) -> Text {
  traffic = run.network.traffic
  "Messages: {traffic.sent} sent, {traffic.lost} lost, {traffic.repeated} repeated.\n"
    + "Crashes: {run.crashes}, including {run.startup_crashes} during startup."
}
