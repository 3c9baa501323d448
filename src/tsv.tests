// The table's form.
import server/scenarios
import ./command { table_rows, with_tool }

test "the table has no quoting" with scenarios {
  with_tool(() => {
    expect table_rows("", `0 switch a, 10 enter "x, 500 exit "x, 600 miss a`) == [
      `call task:a 10 500 490 490 1 - - "x`,
      "miss task:a 600 600 - - - - - -",
      "turn cpu 0 600 600 - - - - task:a",
      "total task:a - - 600 110 - - - -",
    ]
  })
}
