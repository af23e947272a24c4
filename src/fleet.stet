// The company's branches and vehicle classes.
import server/store
import ./pricing { Rates }

// Names a branch or a class. It has one spelling, so that "LHR" and "lhr" can't be two branches.
pub type Code = Text
  where 1 <= it.size <= 32 and it.bytes.all(c => c is 'a'..='z' | '0'..='9' | '-'),
    "must be 1 to 32 lower-case letters, digits or hyphens"

pub type Name = Text where 1 <= it.size <= 200

pub data Branch { name: Name }

// A class with a greater rank is an upgrade. Two of the same rank never stand in for each other.
pub data Class { name: Name, rank: Int, rates: Rates }

pub type Fleet {
  pub branches: store.Table<Text, Branch> = store.Table(),
  pub classes: store.Table<Text, Class> = store.Table(),
}

pub Fleet is store.Tables
