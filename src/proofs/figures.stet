// Why a figure that's shown as final is right and stays right, why a close that's shown as safe
// holds, and why shifts add up.
part of shop

// A shift's garments pressed, less those lost in crashes.
pub spec fn Shop.right_figure(self, shift: Shift) -> Int {
  @pressed.shift_total(shift) - @lost.shift_total(shift)
}

// Whether a figure has that total, and the same for each press's share of it.
pub spec fn Shop.is_right(self, figure: Figure, shift: Shift) -> Bool {
  figure.total == @right_figure(shift)
    and figure.shares.size == @stations.size
    and (every index, owner in @stations.keys() {
      figure.shares[index] == @pressed.share(shift, owner) - @lost.share(shift, owner)
    })
}

// Every garment counts in just one shift, so the shifts that a press has begun add up to its total.
pub proof fn shifts_add_up_to_the_total(shop: Shop, number: Int) {
  claim if shop.stations.get(number)?.press is some(press) {
    shop.total_at(number) is some(total)
      and total == range_list(0, press.shift).sum(index => press.tally.shift_total(index + 1))
  }

  if shop.stations.get(number)?.press is some(press) {
    tally.shifts_add_up(press.tally, press.shift)
  }
}

// A figure that's shown as final is right, both then and in any later state of the shop.
pub proof fn final_figure_is_right(shop: Shop, later: Shop, number: Int, shift: Shift) {
  claim if later.keeps_finished_shifts(shop)
      and shop.reading_at(number, shift) is some(:final(figure)) {
    later.is_right(figure, shift)
  }

  if shop.stations.get(number)?.press is some(press) {
    tally.shift_parts_add_up(later.pressed, press.tally, later.lost, shift)
  }
}

// Whether a press reads a shift as final, or as waiting only for others.
spec fn shows_safe_close(reading: Reading, number: Int) -> Bool {
  match reading {
    :not_begun | :open(_) => false
    :waiting(_, presses) => not presses.has(number)
    :final(_) => true
  }
}

// A press only shows a close as safe once its own storage is in a later shift.
proof fn safe_close_is_saved(shop: Shop, number: Int, shift: Shift) {
  claim if shop.reading_at(number, shift) is some(reading) and shows_safe_close(reading, number) {
    stored_shift(number, shop.stations) > shift
  }
}

// Applies events in any order, and skips those that can't happen. The program never calls this.
pub fn Shop.run_events(edit self, events: [Event]) {
  // A figure that was shown as final is still right.
  claim every shift: Shift {
    every number: Int {
      if (old self).reading_at(number, shift) is some(:final(figure)) { @is_right(figure, shift) }
    }
  } by {
    // No event has changed the garments of a shift that every press had left.
    final_figure_is_right(old self, self, number, shift)
  }

  // No press shows another final figure for that shift, whatever crashes came between.
  claim every shift: Shift {
    every first: Int {
      every second: Int {
        if (old self).reading_at(first, shift) is some(:final(earlier))
            and @reading_at(second, shift) is some(:final(later)) {
          later == earlier
        }
      }
    }
  } by {
    // Both figures are the right one for the shop as it is now.
    final_figure_is_right(old self, self, first, shift)
    final_figure_is_right(self, self, second, shift)
  }

  // A press that showed a close as safe is still in a later shift, and has counted nothing more
  // into that one.
  claim every shift: Shift {
    every number: Int {
      if (old self).reading_at(number, shift) is some(reading)
          and shows_safe_close(reading, number) {
        @shift_at(number) > shift
          and (every counter: Counter {
            if counter.boot.press == number and counter.shift == shift {
              @pressed.count(counter) == (old @pressed).count(counter)
            }
          })
      }
    }
  } by {
    safe_close_is_saved(old self, number, shift)
  }

  for event in events {
    invariant @keeps_finished_shifts(old self) and @keeps_saved_closes(old self)

    _ = @apply(event) catch _ { continue }
  }
}

// Whether each press's storage is in the same shift or a later one, with no change to that press's
// garments in the shifts before it.
spec fn Shop.keeps_saved_closes(self, earlier: Shop) -> Bool {
  (every number: Int {
    stored_shift(number, @stations) >= stored_shift(number, earlier.stations)
  })
    and (every counter: Counter {
      if counter.shift < stored_shift(counter.boot.press, earlier.stations) {
        @pressed.count(counter) == earlier.pressed.count(counter)
      }
    })
}
