test "a name is the same however its line is laid out" {
  first = each("ann 0 one\n", "\u{feff}ann 0 one\r\n", "  ann\t1 one\n\nbob 0 two\n")
  expect repeated_name("{first}ann 0 three") == "ann"
}

expect repeated_name("# one\n# two\n\n\n#ann 0 old\n#ann 0 older\nann 0 new\n") is none
