// Gives each different name a number, so that the rest of the package can work with positions in
// lists and never has to compare text.

pub type Names { pub readonly list: List<Text> = [], numbers: Map<Text, Size> = Map() }
  claim every name, number in @numbers { number < @list.size and @list[number] == name }
  claim every number, name in @list { @numbers.get(name) == number }
  claim every a in 0..@list.size {
    every b in 0..a { @list[a] != @list[b] }
  }

pub fn Names.new() -> Names { Names {} }

// Returns the name's position in `list`, and adds it at the end if it's new.
pub fn Names.number(edit self, name: Str) -> Size {
  claim result < @list.size and @list[result] == name
  claim (old @list).is_prefix_of(@list)

  if @numbers.get(name) is some(known) { return known }
  number = @list.size
  @numbers[name] = number
  @list.push(name)
  number
}

test "names are numbered in the order that they first appear" {
  var names = Names.new()
  expect ["saw", "drill", "saw", ""].map(name => names.number(name)) == [0, 1, 0, 2]
  expect names.list == ["saw", "drill", ""]
}
