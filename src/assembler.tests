fn listing(source: Str) -> List<Text> { assemble(source).map(instruction => "{instruction}") }

fn complaint(source: Str) -> Text {
  _ = assemble(source) catch e { return "{e}" }
  "none"
}

test "labels, comments and each kind of operand" {
  source = """
    # A comment: with a colon.
    top: mov r1, -1   # and another
      jz end
      store r1,0x0A
      and\tr2, r1, r15
      jmp top
    end:
      halt
    """
  expect listing(source)
    == ["mov r1, 0xffff", "jz 5", "store r1, 10", "and r2, r1, r15", "jmp 0", "halt"]
}

test complaint {
  "\nfill r1, 0"    => "line 2: there's no instruction called fill"
  "add r1, r2"      => "line 1: add has the wrong number of operands"
  "mov r16, 0"      => "line 1: expected a register from r0 to r15, but found 'r16'"
  "mov r1, 65536"   => "line 1: expected a number from -32768 to 65535, but found '65536'"
  "mov r1, 0x10000" => "line 1: expected a number from -32768 to 65535, but found '0x10000'"
  "jmp x"           => "line 1: there's no label called x"
  "jmp x\nx:"       => "line 1: no instruction follows the label x"
  "x:\nx: halt"     => "line 2: the label x is defined twice"
  "jmp x: halt"     => "line 1: a label has to be one word"
}

test "a jump reaches the end of the longest program, and a longer one is refused" {
  longest = "jmp x\n" + "halt\n".repeat(65534) + "x: halt"
  expect assemble(longest)[0].target == 65535
  expect complaint("halt\n" + longest)
    == "line 65537: a program can have at most 65,536 instructions"
}
