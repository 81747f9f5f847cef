import ./helpers { add, plate_of }

expect marked("canal", plate_of("[c]anal")) == "... (c)[anal]"
expect marked("rats", plate_of("[]rats")) == "... |[rats]"
expect marked("star", plate_of("star[]")) == "[star]| ..."
expect marked("Eve's", plate_of("e[v]e's")) == "... E(v)e'[s]"
expect marked("I'm. Ma, am", plate_of("I'm ma []am")) == "[I'm]. Ma, |am ..."

expect marked("A plan, a canal", add(plate_of("a [c]anal"), :left, "a plan"))
  == "[A p]lan, a (c)anal ..."

test "hanging and wanted letters are shown in reading order" {
  left = plate_of("sta[r]").overhang() else panic("it's open")
  expect (hanging_letters(left), wanted_letters(left)) == ("STA", "ATS-")
  right = plate_of("[r]ats").overhang() else panic("it's open")
  expect (hanging_letters(right), wanted_letters(right)) == ("ATS", "-STA")
}
