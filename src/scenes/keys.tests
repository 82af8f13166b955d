// The order that keys give, and the counts of missing numbers.
import server/scenarios { read_file, run_command, write_file }
import ../main { with_tool }
import ./samples {
  answer, by_last_letter, fruit, fruit_preview, one_piece_preview, owed, register, sort_fruit,
  sorted_fruit,
}
import ./tool { checked, held_sort, last_line, make_room }

test "the key is the rest of the record, unless its size is given" with scenarios {
  with_tool(() => {
    expect run_command("fruit -r 7 --key-size 4").exit_code == 0
    expect read_file("fruit") == "date 5\nfig  2\nfig  0\nkiwi 4\nlime 6\npear 1\nplum 3\n"
    expect run_command("fruit -r 7 --key-start 5").exit_code == 0
    expect read_file("fruit") == "fig  0\npear 1\nfig  2\nplum 3\nkiwi 4\ndate 5\nlime 6\n"
  })
}

test "each later key breaks the ties that are left" with scenarios {
  with_tool(() => {
    write_file("rows", "b2x\na2y\nb1z\na2w\nb1a\n")
    expect run_command("rows -r 4 -k 1:1 --key 0:1").exit_code == 0
    expect read_file("rows") == "b1z\nb1a\na2y\na2w\nb2x\n"
    expect run_command("rows -r 4 {"-k 0:1 ".repeat(15)}-k 0:4").exit_code == 0
    expect read_file("rows") == "a2w\na2y\nb1a\nb1z\nb2x\n"
  })
}

test "a register is sorted by surname in any case, and then by newest visit" with scenarios {
  with_tool(() => {
    write_file("members", register)
    result = run_command("members -r 21 -k 0:8:nocase --key 8:10:desc")
    expect result.exit_code == 0 and result.stderr.contains("sorted")
    expect result.stdout == one_piece_preview(168, "8 records in 1 block", 480)
    expect read_file("members") == by_last_letter(register)
  })
}

test "amounts are sorted by exact value, and what's no number comes last" with scenarios {
  with_tool(() => {
    write_file("owed", owed)
    result = run_command("owed -r 25 -k 0:22:desc:number")
    expect result.exit_code == 0
    expect result.stderr.ends_with(
      "\n2 records have no number in key 1\ntightsort: sorted 10 records\n"
    )
    expect result.stdout == one_piece_preview(250, "10 records in 2 blocks", 888)
    expect read_file("owed") == by_last_letter(owed)
  })
}

test "missing numbers are counted once, and only reported by a finished sort" with scenarios {
  with_tool(() => {
    arguments = "{sort_fruit} -k 5:1:number -k 0:4:number"
    expect run_command("{arguments} --preview").stderr == ""
    expect run_command(arguments).stderr.lines().filter(line => line.contains("number"))
      == ["7 records have no number in key 2"]

    write_file("fruit", fruit)
    process = held_sort(arguments)
    process.signal(:int)
    make_room()
    expect process.wait_for_exit(1m) == 3 and not process.stderr().contains("number")
  })
}

test "a number's key can have 32 bytes, and no more" with scenarios {
  with_tool(() => {
    (low, high) = ("{"9".repeat(31)}8 \n", "{"9".repeat(32)} \n")
    write_file("wide", high + low)
    expect run_command("wide -r 34 -k 0:33:number").exit_code == 2
    expect run_command("wide -r 34 -k 0:32:number").exit_code == 0
    expect read_file("wide") == low + high
  })
}

test "ties keep their order under desc, even through a merge" with scenarios {
  with_tool(() => {
    expect run_command("{sort_fruit} -k 0:1:desc").exit_code == 0
    expect read_file("fruit") == "pear 1\nplum 3\nlime 6\nkiwi 4\nfig  2\nfig  0\ndate 5\n"
  })
}

test "a file that's sorted by one key can be checked by another" with scenarios {
  lettered = "pear a\nfig  e\nplum b\nfig  f\nkiwi d\ndate g\nlime c\n"
  with_tool(() => {
    write_file("fruit", lettered)
    result = run_command("fruit -r 7 -m 266 -k 0:1:desc")
    expect result.exit_code == 0 and result.stdout == fruit_preview
    expect last_line(result) == "tightsort: sorted 7 records"
    expect read_file("fruit") == by_last_letter(lettered)
    expect checked(by_last_letter(lettered), "-r 7 -k 5:1 -m 14")
      == answer(0, "In order: 7 records")
  })
}

test "keys change nothing in the preview" with scenarios {
  with_tool(() => {
    expect run_command("{sort_fruit} {"-k 0:7 ".repeat(16)}").stdout == fruit_preview
    expect read_file("fruit") == sorted_fruit
  })
}
