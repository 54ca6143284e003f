// The rows that the server saves. A form shows the message that follows each `where`.
import unicode
import server/store
import ../share/levels { Level }

pub type UserName = Text
  where not it.is_blank() and it.char_count() <= 100, "Enter a name of up to 100 characters."

pub type DistrictName = Text
  where not it.is_blank() and it.char_count() <= 40, "Enter a name of up to 40 characters."

// `since` is when it came to its level.
pub data District { name: DistrictName, level: Level = :green, since: Moment }

pub data DistrictIndexes { name: store.Index<Text> }

pub DistrictIndexes is store.Indexes<Text, District> {
  fn add_keys(edit self, _id: Text, district: District) {
    @name.add_unique(unicode.name_key(district.name))
  }
}
