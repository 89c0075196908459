// One way to get every press's news to all the others, from any state of the shop. The program
// never calls this code. It only changes a shop through `apply`, as any driver does.
part of shop

// Switches every press on, and gets one fresh report from each to all the others.
fn Shop.run_round(edit self) {
  claim succeeds and @has_only_learned_since(old self)
  claim every sender, _ in @stations { @has_spread(sender, (old self).shift_at(sender)) }

  numbers = @stations.keys()
  for done, number in numbers {
    invariant @has_only_learned_since(old self)
    invariant every earlier in numbers[..done] { @is_idle(earlier) }

    @get_running(number)
  }

  for done, sender in numbers {
    invariant @has_only_learned_since(old self) and @is_all_idle()
    invariant every earlier in numbers[..done] {
      @has_spread(earlier, (old self).shift_at(earlier))
    }

    @report_to_all(sender)
  }
}

// Whether a press has stored its work, and every press has its news.
spec fn Shop.has_spread(self, sender: Int, shift: Int) -> Bool {
  @has_stored(sender) and every listener, _ in @stations { @has_news(listener, sender, shift) }
}

// Whether a press is running, with no save under way.
spec fn Shop.is_idle(self, number: Int) -> Bool {
  @is_running(number) and @stations[number].press?.saving is none
}

spec fn Shop.is_all_idle(self) -> Bool {
  every number, _ in @stations { @is_idle(number) }
}

fn Shop.get_running(edit self, number: Int) {
  proved require @stations.has(number)

  claim succeeds and @is_idle(number) and @has_only_learned_since(old self)
  claim every other: Int {
    if (old self).is_idle(other) { @is_idle(other) }
  }

  if @stations[number].press is none { _ = @apply(:boot(number)) }
  if @stations[number].press?.saving is not none { _ = @apply(:save(number)) }
}

fn Shop.report_to_all(edit self, sender: Int) {
  proved require @stations.has(sender) and @is_all_idle()

  claim succeeds and @has_only_learned_since(old self) and @is_all_idle()
  claim @has_spread(sender, (old self).shift_at(sender))

  shift = @stations[sender].shift()
  report = @send_report(sender)
  numbers = @stations.keys()
  for done, receiver in numbers {
    invariant @has_only_learned_since(old self) and @is_all_idle()
    invariant @carries(report, sender, shift)  // A delivery leaves the report for the next press.
    invariant @has_stored(sender) and @has_news(sender, sender, shift)
    invariant every earlier in numbers[..done] { @has_news(earlier, sender, shift) }

    if receiver != sender { @hand_over(report, sender, shift, receiver) }
  }
}

// Whether a report is in the network, with its sender's news.
spec fn Shop.carries(self, report: Int, sender: Int, shift: Int) -> Bool {
  @reports.get(report) is some(sent) and @is_news(sent, sender, shift)
}

fn Shop.send_report(edit self, sender: Int) -> Int {
  proved require @stations.has(sender) and @is_all_idle()

  claim succeeds and @carries(result, sender, (old self).shift_at(sender))
  claim @has_only_learned_since(old self) and @is_all_idle()
  claim @has_stored(sender) and @has_news(sender, sender, (old self).shift_at(sender))

  prove @has_heard(sender, sender)
  _ = @apply(:tick(sender))
  _ = @apply(:save(sender))
  @reports_sent
}

fn Shop.hand_over(edit self, report: Int, sender: Int, shift: Shift, receiver: Int) {
  proved require @carries(report, sender, shift) and @stations.has(receiver) and @is_all_idle()

  claim succeeds and @has_only_learned_since(old self) and @is_all_idle()
  claim @carries(report, sender, shift) and @has_news(receiver, sender, shift)

  _ = @apply(:deliver(report, receiver))
}
