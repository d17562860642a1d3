// Counts graves, and says which of them are supply.
import json { Json }
import sql { Row }
import ./grave { BurialType, Grave, Status }

// A count of graves that are all alike.
pub data Tally is Row { grave: Grave, count: Size }

pub data Section { id: Int, name: Text, faith: Text?, use_order: Int?, tallies: List<Tally> }

pub data Counts {
  total: Size = 0,
  free: Size = 0,
  reserved: Size = 0,
  partly_used: Size = 0,
  full: Size = 0,
  unusable: Size = 0,
}

pub Counts is Json

pub spec fn with_status(tallies: [Tally], status: Status) -> Int {
  tallies.sum(tally => if tally.grave.status() == status { tally.count } else { 0 })
}

pub fn counts(tallies: [Tally]) -> Counts {
  // Every grave is counted exactly once, under its own status.
  claim result.total == tallies.sum(tally => tally.count)
  claim result.total
    == result.free + result.reserved + result.partly_used + result.full + result.unusable
  claim result.free == with_status(tallies, :free)
  claim result.reserved == with_status(tallies, :reserved)
  claim result.partly_used == with_status(tallies, :partly_used)
  claim result.full == with_status(tallies, :full)
  claim result.unusable == with_status(tallies, :unusable)

  var counted = Counts {}
  for tally in tallies {
    counted.total += tally.count
    match tally.grave.status() {
      :free => counted.free += tally.count
      :reserved => counted.reserved += tally.count
      :partly_used => counted.partly_used += tally.count
      :full => counted.full += tally.count
      :unusable => counted.unusable += tally.count
    }
  }

  counted
}

// The spaces for this type that are left in usable graves that are reserved or have a burial.
pub spec fn left_to_families(tallies: [Tally], kind: BurialType) -> Int {
  tallies.sum(tally => {
    Grave { depth, ashes_spaces, coffins_buried, ashes_buried, is_reserved, is_unusable } =
      tally.grave
    is_held = is_reserved or coffins_buried > 0 or ashes_buried > 0
    left = if kind == :coffin { depth - coffins_buried } else { ashes_spaces - ashes_buried }
    if is_held and not is_unusable { left * tally.count } else { 0 }
  })
}

// The database refuses an overfilled grave.
pub spec fn none_overfilled(tallies: [Tally]) -> Bool {
  every tally in tallies {
    tally.grave.coffins_buried <= tally.grave.depth
      and tally.grave.ashes_buried <= tally.grave.ashes_spaces
  }
}

// How many more burials of this type fit in graves that families hold. That's never supply.
pub fn family_room(tallies: [Tally], kind: BurialType) -> Int {
  claim if none_overfilled(tallies) { result == left_to_families(tallies, kind) }

  tallies.sum(tally => match tally.grave.status() {
    :reserved | :partly_used => tally.grave.room(kind) * tally.count
    :free | :full | :unusable => 0
  })
}

// Numbers of graves, by the types of burial that they're made for.
pub data Stock { coffin_only: Size = 0, either: Size = 0, ashes_only: Size = 0 }

// How many of them can take this type of burial.
pub fn Stock.taking(self, kind: BurialType) -> Int {
  match kind {
    :coffin => @coffin_only + @either
    :ashes => @ashes_only + @either
  }
}

pub fn Stock.total(self) -> Int { @coffin_only + @either + @ashes_only }

// Whether a family with no grave of its own could have this one.
spec fn is_open_to_newcomers(grave: Grave, kind: BurialType) -> Bool {
  not grave.is_reserved
    and not grave.is_unusable
    and grave.coffins_buried == 0
    and grave.ashes_buried == 0
    and (if kind == :coffin { grave.depth > 0 } else { grave.ashes_spaces > 0 })
}

pub spec fn open_to_newcomers(tallies: [Tally], kind: BurialType) -> Int {
  tallies.sum(tally => if is_open_to_newcomers(tally.grave, kind) { tally.count } else { 0 })
}

fn Stock.add_free(edit self, tallies: [Tally]) {
  claim @taking(:coffin) == (old self).taking(:coffin) + open_to_newcomers(tallies, :coffin)
  claim @taking(:ashes) == (old self).taking(:ashes) + open_to_newcomers(tallies, :ashes)
  claim @total() == (old self).total() + with_status(tallies, :free)

  for tally in tallies {
    if tally.grave.status() != :free { continue }
    match (tally.grave.room(:coffin) > 0, tally.grave.room(:ashes) > 0) {
      (true, true) => @either += tally.count
      (true, false) => @coffin_only += tally.count
      (false, true) => @ashes_only += tally.count
      (false, false) => panic("the database refuses a grave that has no space")
    }
  }
}

pub fn free_stock(sections: [Section]) -> Stock {
  // Room in a family's grave is never supply.
  claim result.taking(:coffin)
    == sections.sum(section => open_to_newcomers(section.tallies, :coffin))
  claim result.taking(:ashes) == sections.sum(section => open_to_newcomers(section.tallies, :ashes))
  claim result.total() == sections.sum(section => with_status(section.tallies, :free))

  var stock = Stock {}
  for section in sections { stock.add_free(section.tallies) }
  stock
}
