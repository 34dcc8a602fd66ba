// The bytes that `assemble` writes, and what it refuses.
import server/scenarios { run_command, write_file }
import ../main { refusal, with_tool }

test "assemble writes the bytes, or says what's wrong" with scenarios {
  with_tool(() => {
    write_file("good.s", "add r4, r1, r2\n")
    write_file("bad.s", "halt\nnop\n")
    expect run_command("assemble good.s").stdout.bytes == [4, 0x41, 2, 0]
    expect run_command("assemble bad.s")
      == refusal("bad.s: line 2: there's no instruction called nop")
    expect run_command("assemble gone.s") == refusal("gone.s: no such file or folder")
  })
}

test "a jump's label can come before it or after it" with scenarios {
  with_tool(() => {
    source = """
      # Labels, either way
      top:
        cmp r1, r2
        jge end
        store r3,r4
        jmp top
      end: halt

      """

    write_file("job.s", source)
    result = run_command("assemble job.s")
    expect result.exit_code == 0
    expect result.stdout.bytes == [8, 1, 2, 0, 25, 0, 4, 0, 3, 3, 4, 0, 17, 0, 0, 0, 0, 0, 0, 0]
  })
}

test "a jump to a label that isn't there is refused with its line" with scenarios {
  with_tool(() => {
    write_file("job.s", "# No such label\n\ntop: add r0, r0, r0\njnz tops\nhalt\n")
    expect run_command("assemble job.s") == refusal("job.s: line 4: there's no label called tops")
  })
}
