// The five cats, and sets of them.
import json { Json }

pub table Cat | label: Str {
  mango       | "Mango"
  soot        | "Soot"
  tofu        | "Tofu"
  earl        | "Earl"
  cocoa       | "Cocoa"
}

Cat is Json

// Which cat has each square of a box, in reading order. A square that's still bare has none.
pub type Painting = List<Cat?>

// A set of cats, with a bit for each. The setter makes millions of these.
pub type CatSet = u8 where it < 32

pub const every_cat: CatSet = 31

pub fn only(cat: Cat) -> CatSet { u8(1) << Int(cat) }
pub fn all_but(cat: Cat) -> CatSet { every_cat.without(only(cat)) }

pub fn CatSet.has(self, cat: Cat) -> Bool { (self & only(cat)) != 0 }
pub fn CatSet.is_empty(self) -> Bool { self == 0 }
pub fn CatSet.size(self) -> Int { @count_ones() }
pub fn CatSet.has_several(self) -> Bool { self != 0 and (self & (self - 1)) != 0 }
pub fn CatSet.list(self) -> List<Cat> { Cat.all.filter(cat => @has(cat)) }

pub fn CatSet.is_only(self, cat: Cat) -> Bool {
  claim result == every other: Cat { @has(other) == (other == cat) }

  self == only(cat)
}

// The set's one cat, or none if it has more or fewer.
pub fn CatSet.single(self) -> Cat? {
  claim every cat: Cat { (result == cat) == @is_only(cat) }

  Cat.all.first_where(cat => @is_only(cat))
}

pub fn CatSet.plus(self, cat: Cat) -> CatSet { self | only(cat) }

pub fn CatSet.along_with(self, others: CatSet) -> CatSet {
  claim every cat: Cat { result.has(cat) == (@has(cat) or others.has(cat)) }

  self | others
}

pub fn CatSet.within(self, others: CatSet) -> CatSet {
  claim every cat: Cat { result.has(cat) == (@has(cat) and others.has(cat)) }

  self & others
}

pub fn CatSet.without(self, others: CatSet) -> CatSet {
  claim every cat: Cat { result.has(cat) == (@has(cat) and not others.has(cat)) }

  self & ~others
}
