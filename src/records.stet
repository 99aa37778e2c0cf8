// The input, which has one record on each line.
import json { Json }
import ./money { Amount, Percent }

// A project's name or a record's id. Names are sent in an HTTP header and printed in tables, so
// they're kept plain.
pub type Name = Text where is_name(it), "must be 1 to 200 ASCII characters, with no spaces"

fn is_name(text: Str) -> Bool {
  1 <= text.size <= 200 and text.bytes.all(b => b is '!'..='~')
}

pub type Words = Text where not it.is_blank(), "can't be blank"

pub type Record = gift(Gift) | choice(Choice) | details(Details)
pub Record is Json { tag = :member("type") }

pub type GiftAmount = Amount where it > 0, "must be more than 0"

// A gift with no donor is anonymous.
pub data Gift { id: Name, project: Name, amount: GiftAmount, donor: Words? }

pub type Share = Percent where 0 < it <= 100

// What a project passes on, and to whom. It keeps the rest.
pub type Shares = Map<Name, Share>
  where it.values().sum(share => share.units) <= 100_00, "must add up to at most 100"

// Replaces the project's earlier choice.
pub data Choice { id: Name, project: Name, passes: Shares }

// Says where the project is to be paid. A null destination withdraws the earlier one.
pub data Details { id: Name, project: Name, destination: Words? }

pub fn Record.id(self) -> Name {
  match self {
    :gift(gift) => gift.id
    :choice(choice) => choice.id
    :details(details) => details.id
  }
}

// An unknown field is an error, so that a misspelled one doesn't pass for one that was left out.
pub fn parse(line: [u8]) -> Record { json.decode_strict<Record>(line) }
