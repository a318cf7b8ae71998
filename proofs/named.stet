// Why a rule holds of the names exactly when it holds of their numbers.

part of named

// `listed` has the name of each of these numbers, in the same order.
spec fn are_names_of<Name: Key + Owned>(listed: [Name], names: [Name], numbers: [Int]) -> Bool {
  listed.size == numbers.size
    and every at, number in numbers { 0 <= number < names.size and listed[at] == names[number] }
}

// `by_number` is the same rankings, with each name replaced by its position in `names`.
spec fn is_numbering<Name: Key + Owned>(
  rankings: Map<Name, List<Name>>,
  names: [Name],
  by_number: [List<Int>],
) -> Bool {
  names.all_distinct(name => name)
    and by_number.size == names.size
    and (every name, _ in rankings { names.has(name) })
    and every member, name in names {
      rankings.has(name) and are_names_of(rankings[name], names, by_number[member])
    }
}

proof fn well_formed_alike<Name: Key + Owned>(
  rankings: Map<Name, List<Name>>,
  names: [Name],
  by_number: [List<Int>],
) {
  require is_numbering(rankings, names, by_number)
  claim is_well_formed(rankings) == rules.is_well_formed(by_number)
}

proof fn counts_alike<Name: Key + Owned>(
  listed: [Name],
  names: [Name],
  numbers: [Int],
  member: Int,
) {
  require names.all_distinct(name => name) and are_names_of(listed, names, numbers)
  require 0 <= member < names.size
  claim listed.count_of(names[member]) == numbers.count_of(member)

  if numbers.size > 0 {
    counts_alike(listed[..listed.size - 1], names, numbers[..numbers.size - 1], member)
  }
}
