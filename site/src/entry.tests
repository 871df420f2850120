test "amounts are read as decimals, or as Kubernetes writes them" {
  expect Entry.cores.read(" 0.25 ") == 250 and Entry.cores.read("250m") == 250
  expect Entry.gib.read("512Mi") == 500 and Entry.gib.read("1.5Gi") == 1500
  expect Entry.dollars.read("23.5") == 23_50
}

test "mebibytes are never rounded down" {
  expect Entry.gib.read("64Mi") == 63 and Entry.gib.read("1Mi") == 1
  expect Entry.machine_gib.read("64Mi") is none
}

test "text that could be misread is refused" {
  expect Entry.cores.read(each("", "0", "-1", "1,5", "0.0001", "2Gi", "10001", "9e99", "-5m"))
    is none
  expect Entry.gib.read(each("512m", "Mi", "99999999999999999Mi")) is none
  expect Entry.copies.read(each("0", "2.5", "501", "two")) is none
  expect Entry.dollars.read("1.005") is none
}

test "what a field shows reads back the same" (entry: Entry, number: Int) {
  valid = number.clamp(entry.low, entry.high)
  expect entry.read(entry.write(valid)) == valid
}

test "the advice for a refused number says what's wrong with it" {
  expect Entry.dollars.read("1,200") is none and Entry.gib.read("0.0625") is none
  expect Entry.dollars.advice()
    == "Enter dollars from 0 to 100000, in steps of 0.01, such as 23.50."
  expect Entry.gib.advice()
    == "Enter GiB from 0.001 to 10000, in steps of 0.001, such as 0.5 or 512Mi."
}

test "a field takes every number that its advice names, and the advice names its smallest step" {
  entry = each(Entry.all)
  advice = "{entry.advice().replace(", ", " ")} ".replace(". ", " ")
  for word in advice.words() {
    if word[0].is_digit() { expect entry.read(word) is not none }
  }

  expect advice.contains(
    if entry.places == 0 { "whole number" } else { "steps of {entry.write(1)} " }
  )
}

test "how many must stay up is a whole number up to 500, and empty means 0" {
  expect Entry.staying.read(each("", " ", "0")) == 0 and Entry.staying.read("500") == 500
  expect Entry.staying.read(each("-1", "1.5", "501")) is none
}
