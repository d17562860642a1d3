// The rules about one grave: what it counts as, and what may be done with it.
import json { Json }
import sql { Row }

pub type BurialType = coffin | ashes
pub BurialType is Json
pub BurialType is Row

pub type Status = free | reserved | partly_used | full | unusable
pub Status is Json

// A number of coffins or of sets of ashes. The limit is generous enough for a common grave.
pub type Spaces = Int where 0 <= it <= 100

// All that the rules need to know about a grave.
pub data Grave {
  depth: Spaces,  // How many coffins it holds. That's 0 for a plot that's only for ashes.
  ashes_spaces: Spaces,
  coffins_buried: Spaces = 0,
  ashes_buried: Spaces = 0,
  is_reserved: Bool = false,
  is_unusable: Bool = false,
}

pub Grave is Row

pub fn Grave.is_made_for(self, kind: BurialType) -> Bool {
  match kind {
    :coffin => @depth > 0
    :ashes => @ashes_spaces > 0
  }
}

// How many more burials of this type fit.
pub fn Grave.room(self, kind: BurialType) -> Int {
  match kind {
    :coffin => @depth - @coffins_buried
    :ashes => @ashes_spaces - @ashes_buried
  }
}

pub fn Grave.is_used(self) -> Bool { @coffins_buried + @ashes_buried > 0 }

pub fn Grave.has_family(self) -> Bool { @is_reserved or @is_used() }

pub fn Grave.status(self) -> Status {
  spec is_empty = @coffins_buried == 0 and @ashes_buried == 0
  spec has_room = @coffins_buried < @depth or @ashes_buried < @ashes_spaces

  claim (result == :unusable) == @is_unusable
  claim (result == :free) == (not @is_unusable and is_empty and not @is_reserved)
  claim (result == :reserved) == (not @is_unusable and is_empty and @is_reserved)
  claim (result == :partly_used) == (not @is_unusable and not is_empty and has_room)
  claim (result == :full) == (not @is_unusable and not is_empty and not has_room)

  if @is_unusable { return :unusable }
  if @coffins_buried + @ashes_buried == 0 {
    return if @is_reserved { :reserved } else { :free }
  }

  if @room(:coffin) > 0 or @room(:ashes) > 0 { :partly_used } else { :full }
}

pub type Refusal = grave_unusable | grave_taken | grave_used | family_grave | no_room

pub fn Grave.reservation_refusal(self, kind: BurialType) -> Refusal? {
  claim (result is none) == (@status() == :free and @room(kind) > 0)

  // No family is sold a grave that another has reserved or is buried in.
  claim if @is_reserved or @coffins_buried > 0 or @ashes_buried > 0 { result is not none }

  match @status() {
    :unusable => :grave_unusable
    :reserved | :partly_used | :full => :grave_taken
    :free => if @room(kind) > 0 { none } else { :no_room }
  }
}

// `by_family_right` says that whoever holds the grave has agreed to this burial.
pub fn Grave.burial_refusal(self, kind: BurialType, by_family_right: Bool) -> Refusal? {
  claim (result is none)
    == (not @is_unusable and @room(kind) > 0 and (by_family_right or @status() == :free))

  // No grave is overfilled, and no stranger is buried in a family's.
  claim if result is none and kind == :coffin { @coffins_buried + 1 <= @depth }
  claim if result is none and kind == :ashes { @ashes_buried + 1 <= @ashes_spaces }
  claim if result is none and (@is_reserved or @coffins_buried > 0 or @ashes_buried > 0) {
    by_family_right
  }

  if @is_unusable { return :grave_unusable }
  if @room(kind) <= 0 { return :no_room }
  if @status() != :free and not by_family_right { return :family_grave }
  none
}

// For a burial in this grave that was recorded as `recorded`, and should be `kind`.
pub fn Grave.correction_refusal(self, recorded: BurialType, kind: BurialType) -> Refusal? {
  // It passes just if the corrected burials fit, whoever holds the grave and even if it's unusable.
  spec more_coffins = if kind == recorded { 0 } else if kind == :coffin { 1 } else { -1 }
  claim if @coffins_buried <= @depth and @ashes_buried <= @ashes_spaces {
    (result is none)
      == (@coffins_buried + more_coffins <= @depth
        and @ashes_buried - more_coffins <= @ashes_spaces)
  }

  if kind == recorded or @room(kind) > 0 { none } else { :no_room }
}
