// Small cases to generate, and a slow model that walks their claims a cent at a time.
import time { Date }
import ./case { Case, Creditor, Details, Property }
import ./debt { Debt }
import ./ledger { Line }
import ./money { Usd }
import ./period { Period }
import ./place { Place }
import ./scheme { Class, Kind, Scheme }

pub type Few = Int where 0 <= it <= 2
pub type Day = Int where 0 <= it <= 9
pub type Cents = Int where 0 <= it <= 12
pub type Claimed = Int where 1 <= it <= 32
pub type Pledge = Int where 0 <= it <= 1

// `creditor` and `pledge` are positions in a SmallCase's `owes` and `values`.
pub data Entry {
  creditor: Few = 0,
  kind: Kind,
  first: Day,
  more_days: Day,
  claimed: Claimed,
  disputed: Few = 0,
  is_final: Bool = false,
  is_late: Bool = false,
  pledge: Pledge? = none,
  pledged_on: Day? = none,
} where disputed <= claimed

pub data SmallCase { entries: List<Entry>, owes: [Cents; 3], values: [Cents; 2], money: u8 }

const filing_day = 8
const insider = 2

fn on(day: Int) -> Date { Date.from_day_number(day) }

// The claims are numbered from 1, in the order of the entries.
pub fn SmallCase.case(self) -> Case {
  scheme = Scheme {
    filed_on: on(filing_day),
    claims_due: on(20),
    wage_cap: 0.07,
    wage_days: 3,
    deposit_cap: 0.04,
    deposit_days: 5,
    tax_days: 6,
  }

  var case = Case(Details { free_money: Usd.units(@money), scheme })
  ids = List.filled_by(@values.size, i => {
    case.set_property(none, Property { name: "Van {i}", value: Usd.units(@values[i]) })
      else panic("each van has its own name")
  })

  for entry in @entries {
    name = "{entry.creditor}"
    creditor = Creditor {
      name,
      is_insider: entry.creditor == insider,
      owes_company: Usd.units(@owes[entry.creditor]),
    }

    _ = case.record(none, creditor, Debt {
      creditor: name,
      kind: entry.kind,
      amount: Usd.units(entry.claimed),
      disputed: Usd.units(entry.disputed),
      is_dispute_final: entry.is_final,
      period: Period { first: on(entry.first), last: on(entry.first + entry.more_days) },
      lodged_on: on(if entry.is_late { 21 } else { 20 }),
      property: entry.pledge.map(it => ids[it]),
      pledged_on: entry.pledged_on.map(it => on(it)),
    })
  }

  case
}

// Where an unsecured cent from this day would rank if there were no caps.
fn uncapped_class(entry: Entry, day: Int) -> Class {
  if entry.creditor == insider { return :deferred }
  if entry.kind == :costs and day > filing_day { return :costs }
  if entry.is_late { return :deferred }
  match entry.kind {
    :wages if day >= 5 => :wages
    :deposit if day >= 3 => :deposits
    :tax if day >= 2 => :taxes
    :penalty => :deferred
    else => :ordinary
  }
}

pub type Fate = disputed | after_filing | offset(from: Class) | secured | over_cap | ranks(Class)

// `index` is the position of its entry.
pub data Cent { index: Int, entry: Entry, fate: Fate }

pub fn Cent.place(self) -> Place {
  match @fate {
    :disputed | :after_filing => :rejected
    :offset(_) => :offset
    :secured => :secured
    :over_cap => :general(:ordinary)
    :ranks(class) => :general(class)
  }
}

// Returns every cent that's claimed, beginning with the oldest claim's first day.
pub fn SmallCase.cents(self) -> List<Cent> {
  var cents = List<Cent>()
  for index in @indexes().sorted_by(i => @entries[i].first) {
    entry = @entries[index]
    for _ in 0..entry.disputed { cents.push(Cent { index, entry, fate: :disputed }) }
    admitted = entry.claimed - entry.disputed
    for cent in 0..admitted {
      // The debt grows at a steady rate, and a cent belongs to the day on which it began to grow.
      day = entry.first + cent * (entry.more_days + 1) / admitted
      is_too_new = day > filing_day and entry.kind != :costs
      fate: Fate = if is_too_new { :after_filing } else { :ranks(uncapped_class(entry, day)) }
      cents.push(Cent { index, entry, fate })
    }
  }

  @secure(edit cents)
  apply_caps(edit cents)
  @take_offsets(edit cents)
  cents
}

fn SmallCase.indexes(self) -> List<Int> { List.filled_by(@entries.size, i => i) }

// Returns the positions of the entries that have a pledge, beginning with the earliest.
pub fn SmallCase.pledges(self) -> List<Int> {
  pledged = @indexes().filter(i => @entries[i].pledge is not none)
  pledged.sorted_by(i => @entries[i].pledged_on else @entries[i].first)
}

fn SmallCase.secure(self, edit cents: List<Cent>) {
  for index in @pledges() {
    entry = @entries[index]
    value = @values[entry.pledge else panic("it has a pledge")]
    for at in 0..cents.size {
      if cents[at].index != index or cents[at].fate is not :ranks(_) { continue }
      used = cents.count(it => it.entry.pledge == entry.pledge and it.fate == :secured)
      in_line = cents.count(it => it.entry.creditor == entry.creditor and it.fate is :ranks(_))
      if used < value and in_line > @owes[entry.creditor] { cents[at].fate = :secured }
    }
  }
}

fn apply_caps(edit cents: List<Cent>) {
  for at in 0..cents.size {
    (creditor, fate) = (cents[at].entry.creditor, copy cents[at].fate)
    had = cents[..at].count(it => it.entry.creditor == creditor and it.fate == fate)
    if (fate == :ranks(:wages) and had == 7) or (fate == :ranks(:deposits) and had == 4) {
      cents[at].fate = :over_cap
    }
  }
}

fn SmallCase.take_offsets(self, edit cents: List<Cent>) {
  var owed = copy @owes
  for class in [Class.deferred, :ordinary, :taxes, :deposits, :wages, :costs] {
    for edit cent in cents {
      if cent.place() != :general(class) or owed[cent.entry.creditor] == 0 { continue }
      owed[cent.entry.creditor] -= 1
      cent.fate = :offset(class)
    }
  }
}

pub fn SmallCase.fund(self, cents: [Cent]) -> Int {
  Int(@money) + @values[0] + @values[1] - cents.count(it => it.fate == :secured)
}

pub fn SmallCase.paid_to_class(self, class: Class, cents: [Cent]) -> Int {
  ahead = cents.count(it => it.place() is :general(other) and Int(other) < Int(class))
  (@fund(cents) - ahead).clamp(0, cents.count(it => it.place() == :general(class)))
}

pub fn SmallCase.paid_to_slice(self, index: Int, place: Place, cents: [Cent]) -> Int {
  queue = cents.filter(it => it.place() == place)
  start = queue.find_where(it => it.index == index) else return 0
  size = queue.count(it => it.index == index)
  if place == :secured { return size }
  :general(class) = place else return 0

  // Together, the claims up to any point in the queue get their share, rounded down.
  paid = @paid_to_class(class, cents)
  paid * (start + size) / queue.size - paid * start / queue.size
}

// What a creditor is estimated to get from the general fund.
pub fn SmallCase.estimate_for(self, who: Int) -> Int {
  cents = @cents()
  @indexes().filter(i => @entries[i].creditor == who).sum(index => {
    Class.all.sum(class => @paid_to_slice(index, :general(class), cents))
  })
}

// The next round of a small case, whose creditors have had these cents already.
pub data SmallRound { had: [Int; 3], limit: Int, cents: List<Cent>, withdrawn_cents: List<Cent> }

const million = 1_000_000

pub fn SmallRound.new(small: SmallCase, had: [Int; 3]) -> SmallRound {
  entries = small.entries.map(it => if it.is_final { it } else { Entry { ..it, disputed: 0 } })
  withdrawn = SmallCase { ..small, entries }
  limit = max(0, withdrawn.fund(withdrawn.cents()) - had.sum())
  SmallRound { had, limit, cents: small.cents(), withdrawn_cents: withdrawn.cents() }
}

// In millionths of a cent. Each cent above the line counts whole, and each on it at its rate.
fn due(cents: [Cent], who: Int, line: Line, is_rounded: Bool) -> Int {
  var claims = Map<Int, Int>()
  for cent in cents {
    :general(class) = cent.place() else continue
    if cent.entry.creditor != who or Int(class) > Int(line.class) { continue }
    claims.get_or_insert(cent.index, 0) += if class == line.class { line.rate } else { million }
  }

  claims.values().sum(it => if is_rounded { it - it % million } else { it })
}

fn SmallRound.shares(self, who: Int, line: Line, is_rounded: Bool) -> (Int, Int) {
  had = @had[who] * million
  payment = max(0, due(@cents, who, line, is_rounded) - had)
  payment_if_withdrawn = max(0, due(@withdrawn_cents, who, line, is_rounded) - had)
  (payment, max(0, payment_if_withdrawn - payment))
}

pub fn SmallRound.payment_and_reserve(self, who: Int, line: Line) -> (Int, Int) {
  (payment, reserve) = @shares(who, line, is_rounded: true)
  (payment / million, reserve / million)
}

// Returns what's paid, what's held and what waits.
pub fn SmallRound.row(self, who: Int, line: Line, least: Int) -> (Int, Int, Int) {
  (payment, reserve) = @payment_and_reserve(who, line)
  if payment < least { (0, reserve, payment) } else { (payment, reserve, 0) }
}

// Lists the class of each cent that a creditor has in line, highest first.
fn queue(cents: [Cent], who: Int) -> List<Int> {
  theirs = cents.filter(it => it.entry.creditor == who)
  theirs.filter_map(it => if it.place() is :general(class) { Int(class) } else { none }).sorted()
}

// No cent is paid while one in a higher class is left unpaid, or with no reserve.
pub fn SmallRound.is_in_turn(self, line: Line, least: Int) -> Bool {
  var paid_in = List<Int>(), short_in = List<Int>()
  for who, had in @had {
    (paid, held, _) = @row(who, line, least)
    for at, class in queue(@cents, who) {
      if at >= had + paid { short_in.push(class) } else if at >= had { paid_in.push(class) }
    }

    for at, class in queue(@withdrawn_cents, who) {
      if at >= had + paid + held { short_in.push(class) }
    }
  }

  paid_in.all(paid => short_in.all(short => paid <= short))
}

fn SmallRound.fits(self, line: Line, amount: Int) -> Bool {
  [0, 1, 2].map(who => @shares(who, line, is_rounded: false)).sum(it => it.0 + it.1)
    <= amount * million
}

// There are too many lines to walk, so this tries the next step and the start of each later class.
pub fn SmallRound.is_furthest(self, line: Line, amount: Int) -> Bool {
  var further = Class.all[Int(line.class) + 1..].map(class => Line { class, rate: 0 })
  if line.rate < million { further.push(Line { ..line, rate: line.rate + 1 }) }
  @fits(line, amount) and not further.any(it => @fits(it, amount))
}
