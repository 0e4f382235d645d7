// What --changes and --merges list.
import server/scenarios { run_command, write_file }
import /src/main { lines_of, output_of, with_tool }

test "--changes lists each value that a type changes" with scenarios {
  with_tool(() => {
    write_file("a", "x\n0.50\n0.1\n\n4112\n")
    write_file("b", "x\n-2049\n1e5\n\"1,5\"\n")
    expect lines_of("--changes float16 a b") == [
      "column,file,line,value,verdict,held_as,prints_as",
      "x,a,3,0.1,prints_back,0.0999755859375,0.1",
      "x,a,5,4112,misprinted,4112,4110",
      "x,b,2,-2049,damaged,-2048,-2048",
      "x,b,3,1e5,out_of_range,,",
      `x,b,4,"1,5",not_a_number,,`,
    ]

    expect lines_of("--changes decimal(9,1) -c price -c weight --null 19.99 orders.csv")[1..] == [
      "weight,orders.csv,3,12.25,damaged,12.3,12.3",
      "price,orders.csv,4,167772.17,damaged,167772.2,167772.2",
    ]
  })
}

test "--merges lists each set of values that become equal" with scenarios {
  with_tool(() => {
    write_file("a", "x\n1.24\n7\n1.15\n1.25\n")
    write_file("b", "x\n1.240\n07\n")
    expect lines_of("--merges decimal(3,1) a b") == [
      "column,file,line,value,set,held_as",
      "x,a,4,1.15,1,1.2",
      "x,a,2,1.24,1,1.2",
      "x,a,3,7,2,7",
      "x,b,3,07,2,7",
    ]

    expect run_command("--merges int8 --changes int8 a").exit_code == 2
    expect run_command("--merges int8 --no-ids a").exit_code == 2
  })
}

test "long numbers and repeated fractions keep their places among the merges" with scenarios {
  with_tool(() => {
    (huge, near) = ("7".repeat(1200), "2048.{"0".repeat(1200)}1")
    write_file("in.csv", "id\n{huge}\n2048\n0.5\n2049\n.5\n{near}\n00.50\n1e30\n1e30\n0.5\n")
    expect lines_of("--merges float16 in.csv") == [
      "column,file,line,value,set,held_as",
      "id,in.csv,4,0.5,1,0.5",
      "id,in.csv,8,00.5,1,0.5",
      "id,in.csv,3,2048,2,2048",
      "id,in.csv,7,{near},2,2048",
      "id,in.csv,5,2049,2,2048",
    ]
  })
}

test "--merges orders a set by its leading zeros, however many there are" with scenarios {
  with_tool(() => {
    (padded, long) = ("{"0".repeat(32)}7", "1{"0".repeat(24)}")
    write_file("in.csv", "n\n7\n{padded}\n+7\n007\n0{long}\n{long}\n+7\n{padded}\n8\n")
    expect output_of("--merges int128 --id n in.csv") == """
      column,file,line,value,set,held_as
      n,in.csv,2,7,1,7
      n,in.csv,4,+7,1,7
      n,in.csv,5,007,1,7
      n,in.csv,3,{padded},1,7
      n,in.csv,7,{long},2,{long}
      n,in.csv,6,0{long},2,{long}
      """
  })
}
