// The five cats, and sets of them.

pub table Cat | label: Str {
  mango       | "Mango"
  soot        | "Soot"
  tofu        | "Tofu"
  earl        | "Earl"
  cocoa       | "Cocoa"
}

// Which cat has each square of a box, in reading order. A square that's still bare has none.
pub type Painting = List<Cat?>

pub type CatSet { bits: u8 }
  claim @bits < 32

pub const every_cat = CatSet { bits: 31 }
pub const no_cat = CatSet { bits: 0 }

pub fn only(cat: Cat) -> CatSet {
  claim every other: Cat { result.has(other) == (other == cat) }

  CatSet { bits: bit(cat) }
}

pub fn all_but(cat: Cat) -> CatSet { every_cat.without(only(cat)) }

table bit(cat: Cat) -> u8 {
  :mango => 1
  :soot  => 2
  :tofu  => 4
  :earl  => 8
  :cocoa => 16
}

pub fn CatSet.has(self, cat: Cat) -> Bool { (@bits & bit(cat)) != 0 }
pub fn CatSet.is_empty(self) -> Bool { @bits == 0 }
pub fn CatSet.has_several(self) -> Bool { @bits.count_ones() > 1 }
pub fn CatSet.list(self) -> List<Cat> { Cat.all.filter(cat => @has(cat)) }

// The set's one cat, or none if it has more or fewer.
pub fn CatSet.single(self) -> Cat? {
  claim every cat: Cat { (result == cat) == @is_only(cat) }

  if @has_several() { none } else { Cat.all.first_where(cat => @has(cat)) }
}

pub fn CatSet.is_only(self, cat: Cat) -> Bool {
  claim result == every other: Cat { @has(other) == (other == cat) }

  @bits == bit(cat)
}

pub fn CatSet.plus(self, cat: Cat) -> CatSet { CatSet { bits: @bits | bit(cat) } }

pub fn CatSet.within(self, others: CatSet) -> CatSet {
  claim every cat: Cat { result.has(cat) == (@has(cat) and others.has(cat)) }

  CatSet { bits: @bits & others.bits }
}

pub fn CatSet.without(self, others: CatSet) -> CatSet {
  claim every cat: Cat { result.has(cat) == (@has(cat) and not others.has(cat)) }

  CatSet { bits: @bits & ~others.bits }
}
