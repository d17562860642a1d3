// A plain model of the cemetery, written from the spec's words and the README's. It calls nothing
// of the server's. main.tests compares the two.
import time { Date }
import ./grave { BurialType }

pub data Entry { id: Int = 0, kind: BurialType, on: Date }

pub data ModelGrave {
  id: Int,
  section: Int,
  spaces: [Int; 2],  // For coffins, and for ashes.
  reservation: Entry? = none,
  burials: List<Entry> = [],
  is_unusable: Bool = false,
}

pub fn ModelGrave.room(self, kind: BurialType) -> Int {
  @spaces[Int(kind)] - @burials.count(it => it.kind == kind)
}

pub fn ModelGrave.has_room(self, kind: BurialType) -> Bool { @room(kind) > 0 }

pub fn ModelGrave.status(self) -> Str {
  if @is_unusable { return "unusable" }
  if @burials.is_empty() {
    return if @reservation is none { "free" } else { "reserved" }
  }

  if BurialType.all.any(kind => @has_room(kind)) { "partly_used" } else { "full" }
}

// The earliest of its reservation and its burials.
pub fn ModelGrave.taken_by(self) -> Entry? {
  var claims = List<Entry>()
  if @reservation is some(entry) { claims.push(entry) }
  (claims + @burials).sorted_by(entry => entry.on).first()
}
