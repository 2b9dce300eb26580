// The lab: what it charges for a find, when the result is due, and how that reaches the records.
// It's a part of dig.stet, since it has to look inside the bags, which no other module may do.
part of dig

// The claims and spec functions write these out as 4 and 31 on purpose, and a rush as double and
// tomorrow. They check the code by saying it a second time, so keep them apart from it.
pub const lab_days = 4
pub const last_due_day = days + 1

// The two ways to pay for a find, named as the player types them. A sample waits its turn at the
// lab, unless it's rushed.
pub table Service | price_factor: Int {
  date            | 1
  rush            | 2
}

pub fn Service.price(self, kind: FindKind) -> Int { @price_factor * kind.price }

// A sample that has been paid for. This says nothing of its result.
pub data Sample { find_number: Int, service: Service, price: Int, due_day: Int }

// The lab's terms for a find, if it were sent next.
pub data Offer {
  service: Service,
  price: Int,
  due_day: Int?,  // none for a coin or a pot, which is dated at once
}

// What paying for a find gets.
pub type Receipt = dated(LabResult) | sent(Sample)

spec fn is_fair(sample: Sample, kind: FindKind) -> Bool {
  kind.is_sample
    and sample.price == (if sample.service == :rush { 2 * kind.price } else { kind.price })
    and sample.due_day <= 31
}

pub spec fn has_result(records: Records, sample: Sample) -> Bool {
  any dated in records.results { dated.find_number == sample.find_number }
}

pub spec fn has_all_that_is_due(dig: Dig) -> Bool {
  every sample in dig.sent {
    sample.due_day > dig.day() or has_result(dig.records, sample)
  }
}

fn lab_result(bag: Bag) -> LabResult {
  LabResult {
    find_number: bag.number,
    layer_number: bag.layer.number,
    kind: bag.find.kind,
    dating: bag.find.dating,
  }
}

// The sample with this number, if it has been sent and its result hasn't come.
pub fn Dig.at_lab(self, find_number: Int) -> Sample? {
  if @records.result_for(find_number) is not none { return none }
  @sent.first_where(sample => sample.find_number == find_number)
}

// The day that the last sample in the queue is due, or 0 if there has been none.
spec fn queue_end(sent: [Sample]) -> Int {
  at = sent.find_last_where(sample => sample.service != :rush) else return 0
  sent[at].due_day
}

spec fn promised_day(dig: Dig, service: Service) -> Int {
  if service == :rush { dig.day() + 1 } else { max(dig.day(), queue_end(dig.sent)) + 4 }
}

// When a sample would be due if it were sent now. This is none if that's too late.
pub fn Dig.next_due_day(self, service: Service) -> Int? {
  last_queued = @sent.last_where(sample => sample.service == :date)
  due_day = match service {
    :date => max(@day(), last_queued?.due_day else @day()) + lab_days
    :rush => @day() + 1
  }

  if due_day <= last_due_day { due_day } else { none }
}

// The lab's terms for a find of this kind, whatever money is left. This is none if it's too late.
fn Dig.offer(self, kind: FindKind, service: Service) -> Offer? {
  due_day: Int? = if kind.is_sample { try @next_due_day(service) } else { none }
  Offer { service, price: service.price(kind), due_day }
}

// The offer that the player is shown. This is none if even a rush is too late.
pub fn Dig.cheapest_offer(self, kind: FindKind) -> Offer? {
  @offer(kind, :date) else @offer(kind, :rush)
}

// The terms on which the lab would take a find now. It fails with the first refusal that applies.
fn Dig.ask_lab(self, find_number: Int, service: Service) -> Offer {
  if not @has_find(find_number) { fail Refusal.no_such_find(find_number) }
  if @records.result_for(find_number) is not none { fail Refusal.already_dated(find_number) }
  if @at_lab(find_number) is not none { fail Refusal.already_sent(find_number) }

  kind = @bag(find_number).find.kind
  if service == :rush and not kind.is_sample { fail Refusal.not_a_sample }

  offer = @offer(kind, service) else fail Refusal.too_late(find_number)
  if offer.price > @money { fail Refusal.cannot_afford(offer.price) }
  offer
}

pub fn Dig.lab_would_take(self, find_number: Int, service: Service) -> Bool {
  _ = @ask_lab(find_number, service) catch _ { return false }
  true
}

// The kind of a find that has been bagged, and not yet paid for. This is none for any other number.
spec fn Dig.unpaid_kind(self, find_number: Int) -> FindKind? {
  is_paid = @records.results.any(dated => dated.find_number == find_number)
    or @sent.any(sample => sample.find_number == find_number)
  if is_paid { none } else { numbered(@bags, find_number)?.find.kind }
}

// Pays to date a find, which takes no digger. A sample goes to the lab. Any other find is dated at
// once, even after the last day.
pub fn Dig.date(edit self, find_number: Int, service: Service = :date) -> Receipt {
  // Any bagged find can be paid for once, by a player who has the price, unless it's too late.
  claim succeeds
    == ((old self).unpaid_kind(find_number) is some(kind)
      and (if kind.is_sample { promised_day(old self, service) <= 31 } else { service == :date })
      and service.price(kind) <= old @money)
  claim if fails { identical(self, old self) }

  // The lab wants just the price that's on offer, and "too late" is true.
  claim if (old self).unpaid_kind(find_number) is some(kind) {
    match (old self).cheapest_offer(kind) {
      some(offer) if offer.service == service => if offer.price <= old @money {
        succeeds and @money == old @money - offer.price
      } else {
        fails Refusal.cannot_afford(wanted) and wanted == offer.price
      }
      some(_) => service == :rush or fails Refusal.too_late(_)
      none => fails Refusal.too_late(_)
    }
  }

  // What's paid for goes into the records or to the lab, and nothing else does.
  claim if succeeds {
    match result {
      :dated(dated) => dated.find_number == find_number
        and @records.results == old @records.results + [dated]
        and @sent == old @sent
      :sent(sample) => sample.find_number == find_number
        and @records.results == old @records.results
        and @sent == old @sent + [sample]
        and sample.service == service
        and sample.due_day == promised_day(old self, service)
    }
  }

  claim @records.drawings == old @records.drawings and @bags == old @bags
  claim @left == old @left and @shifts_used == old @shifts_used and identical(@sieved, old @sieved)

  offer = @ask_lab(find_number, service)
  if offer.due_day is some(due_day) {
    sample = Sample { find_number, service, price: offer.price, due_day }
    @money -= offer.price
    @sent.push(sample)
    :sent(sample)
  } else {
    dated = lab_result(@bag(find_number))
    @money -= offer.price
    @records.results.push(dated)
    :dated(dated)
  }
}

// Puts the next result that's due into the records. They come by due day, and then as sent.
pub fn Dig.collect_result(edit self) -> LabResult? {
  claim (result is none) == has_all_that_is_due(old self)
  claim match result {
    some(dated) => @records.results == old @records.results + [dated]
    none => identical(self, old self)
  }

  // A result costs no more money or time.
  claim identical(self, Dig { ..old self, records: @records })
  claim @records.drawings == old @records.drawings

  waiting = @sent.filter(sample => @records.result_for(sample.find_number) is none)
  next = try waiting.min_by(sample => sample.due_day)
  if next.due_day > @day() { return none }

  dated = lab_result(@bag(next.find_number))
  @records.results.push(dated)
  dated
}
