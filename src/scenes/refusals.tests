// What's refused before a sort begins. A refusal for a bad line is in text.tests.
import server/scenarios { check_concurrent, read_file, run_command }
import ../main { with_tool }
import ./samples { fruit, sort_fruit }
import ./tool { expect_refusal }

test "what can't be sorted is refused" with scenarios {
  with_tool(() => {
    expect_refusal(
      "fruit -r 7 -m 265",
      "the block map and buffers need 266 bytes of memory, and only 265 can be used",
    )
    for arguments in ["fruit -r 8", "fruit -r 8 --binary"] {
      expect_refusal(arguments, "the file's 49 bytes aren't a whole number of 8-byte records")
    }

    expect_refusal("nothing -r 7", "\"nothing\": no such file or folder")
    expect_refusal(". -r 7", "\".\": it's a folder")
  })
}

test "a wrong command line exits with 2" with scenarios {
  with_tool(() => {
    wrong =
      each("", "-r 0", "-r 7 --key-start 7", "-r 7 --key-start 4 --key-size 4", "-r 7 -m lots")
    expect run_command("fruit {wrong}").exit_code == 2
    expect read_file("fruit") == fruit
  })
}

test "a wrong key exits with 2" with scenarios {
  wrong = each(
    "-k 0",
    "-k 0:",
    "-k :4",
    "-k 0:4:",
    "-k 0,4",
    "-k +0:4",
    "-k -1:4",
    "-k 0:0",
    "-k 4:4",
    "-k 7:1",
    "-k 0:4 -k 0:8",
    "-k 72057594037927936:72057594037927936",
    "-k 0:99999999999999999999",
    "-k 0:4:sideways",
    "-k 0:4:DESC",
    "-k 0:4:bytes",
    "-k 0:4:desc:desc",
    "-k 0:4:number:number",
    "-k 0:4:nocase:number",
    "-k 0:4:number:nocase",
    "-k 0:4:nocase:desc:nocase",
    "-k 0:1 ".repeat(17),
    "-k 0:4 --key-start 0",
    "--key-size 4 -k 0:4",
  )
  with_tool(() => {
    result = run_command("fruit -r 7 {wrong}")
    expect result.exit_code == 2 and result.stdout == ""
    expect read_file("fruit") == fruit
  })
}

test "two sorts of one file don't run at once" with scenarios {
  with_tool(() => check_concurrent(sort_fruit, "{sort_fruit} --key-start 5", busy: ["busy"]))
}
